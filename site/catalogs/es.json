{
  "deps/extra/data_table/data_table.Say.table_search: Search": "Buscar",
  "deps/extra/data_table/data_table.Say.table_filter: Filter by {column}": "Filtrar por {column}",
  "deps/extra/data_table/data_table.Say.table_filter_in_use: Filter by {column} ({count, number})": "Filtrar por {column} ({count, number})",
  "deps/extra/data_table/data_table.Say.table_yes: Yes": "Sí",
  "deps/extra/data_table/data_table.Say.table_no: No": "No",
  "deps/extra/data_table/data_table.Say.table_number: {n, number}": "{n, number}",
  "deps/extra/data_table/data_table.Say.table_reset: Reset": "Restablecer",
  "deps/extra/data_table/data_table.Say.table_columns: Columns": "Columnas",
  "deps/extra/data_table/data_table.Say.table_resize: Resize {column}": "Cambiar el ancho de {column}",
  "deps/extra/data_table/data_table.Say.table_sort: Sort by": "Ordenar por",
  "deps/extra/data_table/data_table.Say.table_unsorted: Default order": "Orden inicial",
  "deps/extra/data_table/data_table.Say.table_ascending: {column}, ascending": "{column}, ascendente",
  "deps/extra/data_table/data_table.Say.table_descending: {column}, descending": "{column}, descendente",
  "deps/extra/data_table/data_table.Say.table_sort_rank: {column}, sort {rank, number}": "{column}, criterio {rank, number}",
  "deps/extra/data_table/data_table.Say.table_blank: (blank)": "(vacío)",
  "deps/extra/data_table/data_table.Say.table_loading: Loading…": "Cargando…",
  "deps/extra/data_table/data_table.Say.table_no_rows: Nothing here yet": "Aún no hay nada aquí",
  "deps/extra/data_table/data_table.Say.table_no_matches: No results": "Sin resultados",
  "deps/extra/data_table/data_table.Say.table_no_matches_hint: Try other words, or fewer filters.": "Prueba con otras palabras o menos filtros.",
  "deps/extra/data_table/data_table.Say.table_clear_filters: Clear filters": "Quitar filtros",
  "deps/extra/data_table/data_table.Say.table_select_row: Select {row}": "Seleccionar {row}",
  "deps/extra/data_table/data_table.Say.table_select_page: Select all rows shown": "Seleccionar las filas visibles",
  "deps/extra/data_table/data_table.Say.table_select_all: Select all {total, number}": "Seleccionar las {total, number}",
  "deps/extra/data_table/data_table.Say.table_selected: {count, number} of {total, number} selected": "{count, number} de {total, number} seleccionadas",
  "deps/extra/data_table/data_table.Say.table_clear_selection: Clear selection": "Quitar la selección",
  "deps/extra/data_table/data_table.Say.table_showing: {first, number}–{last, number} of {total, number}": "{first, number}–{last, number} de {total, number}",
  "deps/extra/data_table/data_table.Say.table_page_size: Rows per page": "Filas por página",
  "deps/extra/data_table/pagination.Say.pagination_pages: Pages": "Páginas",
  "deps/extra/data_table/pagination.Say.pagination_page: Page {page, number}": "Página {page, number}",
  "deps/extra/data_table/pagination.Say.pagination_number: {page, number}": "{page, number}",
  "deps/extra/data_table/pagination.Say.pagination_previous: Previous page": "Página anterior",
  "deps/extra/data_table/pagination.Say.pagination_next: Next page": "Página siguiente",
  "site/src/words.Say.seats_taken: {taken} of {seats} seats taken": "{taken} de {seats} asientos ocupados",
  "site/src/words.Say.in_line: No. {position} on the waiting list": "N.º {position} en la lista de espera",
  "site/src/words.Say.waiting: {count} waiting": "{count} en espera",
  "site/src/words.Say.kept_for_mix: {count, plural, one {The empty seat is} other {The empty seats are}} kept for the promised mix.": "{count, plural, one {El asiento vacío está reservado} other {Los asientos vacíos están reservados}} para la diversidad prometida.",
  "site/src/words.Say.aged: aged {ages}": "de {ages} años",
  "site/src/words.Say.from: from {district}": "de {district}",
  "site/src/words.Say.facilitated_by: Facilitated by {name}": "Facilita {name}",
  "site/src/words.Say.overlaps_seat: You have a seat at “{title}” at the same time.": "Tienes un asiento en “{title}” a la misma hora.",
  "site/src/words.Say.confirm_move: Move to “{title}”?": "¿Cambiarte a “{title}”?",
  "site/src/words.Say.counted_as: You count as aged {ages}, from {district} ({region}).": "Cuentas como persona de {ages} años, de {district} ({region}).",
  "site/src/words.Say.seated_of: {seated} (min. {minimum})": "{seated} (mín. {minimum})",
  "site/src/words.Say.minimum: min. {minimum}": "mín. {minimum}",
  "site/src/words.Say.missing: Needs {count}": "{count, plural, one {Falta #} other {Faltan #}}",
  "site/src/words.Say.shortfall: {count, plural, =0 {Nobody more needed} one {# more person needed} other {# more people needed}}": "{count, plural, =0 {No falta nadie} one {Falta # persona} other {Faltan # personas}}",
  "site/src/words.Say.remove: Remove {name}": "Quitar a {name}",
  "site/src/words.Say.confirm_removal: Take {name} off the list?": "¿Quitar a {name} de la lista?",
  "site/src/words.Say.minimums_total: The minimums add up to {by_age} by age and {by_district} by district.": "Los mínimos suman {by_age} por edad y {by_district} por comuna.",
  "site/src/words.Say.too_many_for: Neither can be more than the {seats} seats.": "Ninguna de las dos sumas puede superar los {seats} asientos.",
  "site/src/words.Say.kept_at_first: At an empty table, that keeps {kept, plural, one {# seat} other {# seats}} and leaves {free} for anyone.": "Con la mesa vacía, eso reserva {kept, plural, one {# asiento} other {# asientos}} y deja {free} para cualquier persona.",
  "site/src/words.Say.change: Change {email}": "Modificar {email}",
  "site/src/words.Say.confirm_disabling: Disable {name}?": "¿Desactivar a {name}?",
  "document: Seats for Every Voice": "Un asiento para cada voz",
  "text: This isn't valid.": "Esto no es válido.",
  "text: Enter a whole number.": "Ingresa un número entero.",
  "text: Enter a date.": "Ingresa una fecha.",
  "text: Enter a time.": "Ingresa una hora.",
  "text: Choose one of the options.": "Elige una de las opciones.",
  "text: Part of this form may not have loaded. Continue anyway?": "Puede que parte de este formulario no haya cargado. ¿Continuar de todos modos?",
  "text: This form hasn't finished loading. Please try again.": "Este formulario no ha terminado de cargar. Inténtalo de nuevo.",
  "text: Keep mine": "Mantener lo mío",
  "text: Use theirs": "Usar el otro cambio",
  "text: This changed while you were editing.": "Esto cambió mientras editabas.",
  "text: This page changed before you could answer “{text}”": "Esta página cambió antes de que respondieras “{text}”",
  "text: Signing out. Please keep this page open while your changes are sent.": "Cerrando sesión. Mantén esta página abierta mientras se envían tus cambios.",
  "text: You're signed out on this device. Waiting for the server.": "Cerraste sesión en este dispositivo. Esperando al servidor.",
  "text: There's nothing at this address.": "No hay nada en esta dirección.",
  "text: That wasn't saved, because the server can't be reached. Please try again.": "No se guardó porque no hay conexión con el servidor. Inténtalo de nuevo.",
  "text: Something wasn't saved, because you were being signed in or out. Please try again.": "Algo no se guardó porque estabas iniciando o cerrando sesión. Inténtalo de nuevo.",
  "text: {reason} An earlier try may have been saved, so please check.": "{reason} Puede que un intento anterior se haya guardado, así que revísalo.",
  "text: Part of it may have been done, so please check.": "Puede que se haya hecho una parte, así que revísalo.",
  "text: That wasn't saved, because this has changed since you opened it. Please check it and try again.": "No se guardó porque esto cambió desde que lo abriste. Revísalo e inténtalo de nuevo.",
  "text: A change wasn't kept, because its item has been closed, replaced or removed.": "Un cambio no se guardó porque su elemento se cerró, se reemplazó o se eliminó.",
  "text: Waiting for the server. Please keep this page open.": "Esperando al servidor. Mantén esta página abierta.",
  "text: This page couldn't be brought up to date. It will keep trying.": "No se pudo actualizar esta página. Seguirá intentándolo.",
  "text: It will keep trying.": "Seguirá intentándolo.",
  "text: That was saved, but this page couldn't be brought up to date. {reason}": "Se guardó, pero no se pudo actualizar esta página. {reason}",
  "text: A change made by the previous account may or may not have been saved.": "No se sabe si se guardó un cambio hecho con la cuenta anterior.",
  "text: Your last change may not have been saved before you left. Please check.": "Puede que tu último cambio no se haya guardado antes de que salieras. Revísalo.",
  "text: Your last change wasn't saved before you left.": "Tu último cambio no se guardó antes de que salieras.",
  "text: There have been too many tries. Please wait a while, and try again.": "Ha habido demasiados intentos. Espera un rato e inténtalo de nuevo.",
  "text: Your earlier try was saved, so this one wasn't sent. Please check.": "Tu intento anterior se guardó, así que este no se envió. Revísalo.",
  "text: Your earlier try may have been saved, so this one wasn't sent. Please check, and try again if you still need to.": "Puede que tu intento anterior se haya guardado, así que este no se envió. Revísalo e inténtalo de nuevo si hace falta.",
  "text: That didn't get through, and wasn't saved. Please try again.": "No llegó al servidor y no se guardó. Inténtalo de nuevo.",
  "text: This page is out of date. Please reload it.": "Esta página está desactualizada. Recárgala.",
  "text: That was saved, but this page is out of date. Please reload it.": "Se guardó, pero esta página está desactualizada. Recárgala.",
  "text: That was saved, but the server's reply was lost. Please reload the page.": "Se guardó, pero se perdió la respuesta del servidor. Recarga la página.",
  "text: The server isn't answering, so your change may not have been saved. This page will keep checking.": "El servidor no responde, así que puede que tu cambio no se haya guardado. Esta página seguirá comprobándolo.",
  "text: The change that this page was checking on was saved after all.": "El cambio que esta página estaba comprobando sí se guardó.",
  "text: That was the same as your earlier try, so it's been saved only once.": "Era igual a tu intento anterior, así que se guardó una sola vez.",
  "text: The server refused to sign you out, so you may still be signed in.": "El servidor no cerró tu sesión, así que puede que siga abierta.",
  "text: The server didn't answer. Please try again.": "El servidor no respondió. Inténtalo de nuevo.",
  "text: You're signed in now. Please try again.": "Ya iniciaste sesión. Inténtalo de nuevo.",
  "text: Done": "Listo",
  "text: Enter the year in full.": "Ingresa el año completo.",
  "text: Dismiss": "Cerrar",
  "text: This page has changed, and your text may not have been saved. You had typed: “{text}”": "Esta página cambió y puede que tu texto no se haya guardado. Habías escrito: “{text}”",
  "text: This page changed as it loaded, so nothing was done. Please try again.": "Esta página cambió al cargar, así que no se hizo nada. Inténtalo de nuevo.",
  "text: Some changes haven't been saved. Sign out anyway?": "Hay cambios sin guardar. ¿Cerrar sesión de todos modos?",
  "text: Some of what you typed was missed while the form was busy. Please check the form before you send it.": "Parte de lo que escribiste se perdió mientras el formulario estaba ocupado. Revísalo antes de enviarlo.",
  "text: The form was busy, so it didn't take what you typed: “{text}”": "El formulario estaba ocupado y no recibió lo que escribiste: “{text}”",
  "text: The form was busy, so your last press didn't count.": "El formulario estaba ocupado, así que tu último clic no contó.",
  "text: That could be two numbers. Write {whole} or {decimal}.": "Eso podría ser dos números distintos. Escribe {whole} o {decimal}.",
  "text: You typed {typed}, which this field would take for {value}.": "Escribiste {typed}, que este campo leería como {value}.",
  "text: This is required.": "Este campo es obligatorio.",
  "text: That changed just as you pressed it, so nothing was done. Please check it and press again.": "Eso cambió justo cuando lo presionaste, así que no se hizo nada. Revísalo y presiona de nuevo.",
  "text: A row": "Una fila",
  "text: {row} was removed while you were editing, and you've changed it.": "{row} se eliminó mientras editabas, y tú la modificaste.",
  "text: {row} changed while you were editing, and you've removed it.": "{row} cambió mientras editabas, y tú la eliminaste.",
  "text: These were put in another order while you were editing.": "El orden cambió mientras editabas.",
  "text: This changed to “{text}” while you were editing.": "Esto cambió a “{text}” mientras editabas.",
  "text: Please sign in.": "Inicia sesión.",
  "text: The server refused that.": "El servidor lo rechazó.",
  "text: Something went wrong.": "Algo salió mal.",
  "text: The server can't be reached. Please try again.": "No hay conexión con el servidor. Inténtalo de nuevo.",
  "text: This may or may not have been saved. Please check.": "No se sabe si esto se guardó. Revísalo.",
  "text: This page did not load fully.": "Esta página no cargó por completo.",
  "text: Reload": "Recargar",
  "text: (what you haven't saved will be lost)": "(se perderá lo que no hayas guardado)",
  "text: What you had typed here has been put back.": "Recuperamos lo que habías escrito aquí.",
  "text: Enter a name of up to 100 characters.": "Ingresa un nombre de hasta 100 caracteres.",
  "text: Keep the description to 1,500 characters.": "La descripción puede tener hasta 1.500 caracteres.",
  "text: A session lasts from 15 to 480 minutes.": "Un diálogo dura entre 15 y 480 minutos.",
  "text: Enter a topic of up to 100 characters.": "Ingresa un tema de hasta 100 caracteres.",
  "text: Enter a place of up to 150 characters.": "Ingresa un lugar de hasta 150 caracteres.",
  "text: Enter a number from 0 to 40.": "Ingresa un número entre 0 y 40.",
  "text: A table has from 2 to 40 seats.": "Una mesa tiene entre 2 y 40 asientos.",
  "text: Give each group just one minimum.": "Cada grupo puede tener un solo mínimo.",
  "text: Your account": "Tu cuenta",
  "text: Your name is saved.": "Tu nombre se guardó.",
  "text: It's on your facilitators' guest lists, and on any session that you post.": "Aparece en las listas de quienes facilitan tus diálogos, y en los diálogos que publiques.",
  "text: Sign out": "Cerrar sesión",
  "text: Current password": "Contraseña actual",
  "text: New password": "Contraseña nueva",
  "text: Change password": "Cambiar contraseña",
  "text: Your password has been changed.": "Tu contraseña se cambió.",
  "text: See the sessions": "Ver los diálogos",
  "text: Your age group": "Tu grupo de edad",
  "text: Your home district (comuna)": "La comuna donde vives",
  "text: Your name and details are shown together only to admins and the facilitators of sessions that you sign up for.": "Tu nombre y tus datos solo se muestran juntos a quienes administran el sitio y a quienes facilitan los diálogos en que te inscribes.",
  "text: Every facilitator sees which groups each table lacks.": "Todas las personas que facilitan ven qué grupos faltan en cada mesa.",
  "text: Other residents are never shown your details. But since seats are kept by group, someone who knows when you signed up may be able to work them out.": "Tus datos nunca se muestran a otros residentes. Pero como los asientos se reservan por grupo, alguien que sepa cuándo te inscribiste podría deducirlos.",
  "text: Type its name": "Escribe la comuna",
  "text: At the table": "En la mesa",
  "text: Waiting list": "Lista de espera",
  "text: Nobody so far.": "Nadie por ahora.",
  "text: Remove": "Quitar",
  "text: We'll email them, and their place may go to someone else at once.": "Le avisaremos por correo, y su puesto puede pasar de inmediato a otra persona.",
  "text: Name": "Nombre",
  "text: Order": "Orden",
  "text: Age group": "Grupo de edad",
  "text: District": "Comuna",
  "text: Actions": "Acciones",
  "text: Seats for Every Voice": "Un asiento para cada voz",
  "text: Sign in again": "Vuelve a iniciar sesión",
  "text: Sessions": "Diálogos",
  "text: My seats": "Mis asientos",
  "text: Tables": "Mesas",
  "text: People": "Personas",
  "text: Account": "Cuenta",
  "text: Sign in or join": "Ingresar",
  "text: The promised mix": "La diversidad prometida",
  "text: Seats": "Asientos",
  "text: At least, by age": "Mínimos por edad",
  "text: At least, by home district": "Mínimos por comuna de residencia",
  "text: Add a district": "Agregar una comuna",
  "text: Change": "Cambiar",
  "text: Give your age group and district to see which sessions have a seat for you.": "Indica tu grupo de edad y tu comuna para ver qué diálogos tienen un asiento para ti.",
  "text: Give my details": "Indicar mis datos",
  "text: Your details": "Tus datos",
  "text: Save": "Guardar",
  "text: Cancel": "Cancelar",
  "text: Your details are saved.": "Tus datos se guardaron.",
  "text: You haven't signed up for any upcoming session.": "No te has inscrito en ningún diálogo próximo.",
  "text: Find a session": "Buscar un diálogo",
  "text: Past or canceled": "Pasados o cancelados",
  "text: Met": "Cumplido",
  "text: By age": "Por edad",
  "text: By district": "Por comuna",
  "text: No minimums": "Sin mínimos",
  "text: The invitation is on its way.": "La invitación va en camino.",
  "text: Invite someone": "Invitar a alguien",
  "text: Their name": "Su nombre",
  "text: Their email": "Su correo",
  "text: Their role": "Su rol",
  "text: An admin can demote or disable any other admin, including you.": "Quien administra puede quitarle el rol o desactivar a cualquier otra persona que administre, incluso a ti.",
  "text: Invite": "Invitar",
  "text: They'll be signed out, and lose their places in upcoming sessions.": "Se cerrará su sesión y perderá sus puestos en los próximos diálogos.",
  "text: Disable the account": "Desactivar la cuenta",
  "text: Invited": "Invitación pendiente",
  "text: Disabled": "Cuenta desactivada",
  "text: Enable": "Activar",
  "text: Disable": "Desactivar",
  "text: Withdraw the invitation": "Retirar la invitación",
  "text: Email": "Correo",
  "text: Role": "Rol",
  "text: Resident": "Residente",
  "text: Facilitator": "Facilitador/a",
  "text: Admin": "Administrador/a",
  "text: Post a session": "Publicar un diálogo",
  "text: Post it": "Publicar",
  "text: Edit the session": "Editar el diálogo",
  "text: Nobody loses a seat by an edit. If the day, time, length or place changes, we'll email everyone who has signed up.": "Nadie pierde su asiento por una edición. Si cambia el día, la hora, la duración o el lugar, avisaremos por correo a todas las personas inscritas.",
  "text: What, where and when": "Qué, dónde y cuándo",
  "text: Topic": "Tema",
  "text: Description (optional)": "Descripción (opcional)",
  "text: Place and address": "Lugar y dirección",
  "text: District (comuna)": "Comuna",
  "text: Day": "Día",
  "text: Local time": "Hora local",
  "text: Minutes": "Minutos",
  "text: Forgot your password?": "¿Olvidaste tu contraseña?",
  "text: Send a link": "Enviar un enlace",
  "text: If that address has an account, a link is on its way. We send at most one every ten minutes. If your invitation has expired, ask to be invited again.": "Si esa dirección tiene una cuenta, el enlace va en camino. Enviamos como máximo uno cada diez minutos. Si tu invitación venció, pide que te inviten de nuevo.",
  "text: Back": "Volver",
  "text: Choose a password": "Elige una contraseña",
  "text: Your password has been set.": "Tu contraseña quedó guardada.",
  "text: Sign in with it": "Iniciar sesión con ella",
  "text: Password": "Contraseña",
  "text: Set password": "Guardar contraseña",
  "text: Get a new link": "Pedir un enlace nuevo",
  "text: This session has been canceled.": "Este diálogo se canceló.",
  "text: Under way": "En curso",
  "text: You had a seat": "Tuviste un asiento",
  "text: Sign-ups have closed": "Las inscripciones se cerraron",
  "text: You have a seat": "Tienes un asiento",
  "text: If you can't come, please give it up so that someone else can.": "Si no puedes ir, libéralo para que lo use otra persona.",
  "text: A seat that opens goes to the first person in line who keeps the promised mix within reach. We'll email you if that's you.": "Cuando se abre un asiento, lo recibe la primera persona de la lista con quien aún se pueda lograr la diversidad prometida. Si eres tú, te avisaremos por correo.",
  "text: This table is full": "Esta mesa está completa",
  "text: You can wait for a seat to open.": "Puedes esperar a que se abra un asiento.",
  "text: There's a seat for you": "Hay un asiento para ti",
  "text: Seats kept for other groups": "Reservados para otros grupos",
  "text: The empty seats are all needed to reach the promised mix. You can wait for one to open.": "Todos los asientos vacíos se necesitan para lograr la diversidad prometida. Puedes esperar a que se abra uno.",
  "text: Would you like a seat?": "¿Quieres un asiento?",
  "text: Give up your place?": "¿Renunciar a tu puesto?",
  "text: It may go to someone else at once, and you may not get it back.": "Puede pasar de inmediato a otra persona, y quizás no lo recuperes.",
  "text: Give it up": "Renunciar",
  "text: Keep it": "Conservarlo",
  "text: Ask for a seat": "Pedir un asiento",
  "text: Join the waiting list": "Entrar a la lista de espera",
  "text: Give up my seat": "Liberar mi asiento",
  "text: Leave the waiting list": "Salir de la lista de espera",
  "text: Sign in to ask for a seat": "Ingresa para pedir un asiento",
  "text: The seat is yours.": "El asiento es tuyo.",
  "text: There's no seat for you right now, so you're on the waiting list.": "Ahora no hay un asiento para ti, así que quedaste en la lista de espera.",
  "text: Canceled": "Cancelado",
  "text: Closed": "Cerrado",
  "text: Full, with a waiting list": "Completo, con lista de espera",
  "text: Taking sign-ups": "Inscripciones abiertas",
  "text: Manage this table": "Gestionar esta mesa",
  "text: See sessions with a seat for you": "Ver diálogos con un asiento para ti",
  "text: Sessions with a seat for you": "Diálogos con un asiento para ti",
  "text: No other session can take you right now. New ones appear here as they're posted.": "Por ahora ningún otro diálogo puede recibirte. Los nuevos aparecerán aquí cuando se publiquen.",
  "text: This table has no minimums, so its seats go to whoever asks first.": "Esta mesa no tiene mínimos, así que sus asientos se asignan por orden de llegada.",
  "text: We keep just enough seats open for this table to have at least:": "Reservamos solo los asientos necesarios para que esta mesa tenga al menos:",
  "text: Upcoming sessions": "Próximos diálogos",
  "text: No sessions are planned right now.": "Por ahora no hay diálogos programados.",
  "text: Search": "Buscar",
  "text: Search by topic, place or district": "Busca por tema, lugar o comuna",
  "text: Region": "Región",
  "text: All regions": "Todas las regiones",
  "text: Only with a seat for me": "Solo con un asiento para mí",
  "text: No session matches. Try a wider search.": "Ningún diálogo coincide. Prueba una búsqueda más amplia.",
  "text: Welcome": "Te damos la bienvenida",
  "text: Sign in": "Iniciar sesión",
  "text: Create an account": "Crear una cuenta",
  "text: Your session has ended.": "Tu sesión terminó.",
  "text: Continue as a visitor": "Seguir como visitante",
  "text: Your account may have been created. If you can't sign in, try again.": "Puede que tu cuenta se haya creado. Si no puedes iniciar sesión, inténtalo de nuevo.",
  "text: We've emailed you a code.": "Te enviamos un código por correo.",
  "text: Code": "Código",
  "text: Join": "Crear mi cuenta",
  "text: Taken": "Ocupados",
  "text: Kept for the mix": "Reservados",
  "text: Open to anyone": "Para cualquiera",
  "text: Waiting": "En espera",
  "text: Edit": "Editar",
  "text: Public page": "Página pública",
  "text: Print": "Imprimir",
  "text: Cancel session": "Cancelar diálogo",
  "text: This session has already started.": "Este diálogo ya comenzó.",
  "text: Who the table still lacks": "Quiénes faltan en la mesa",
  "text: Cancel this session?": "¿Cancelar este diálogo?",
  "text: We'll email everyone who has signed up.": "Avisaremos por correo a todas las personas inscritas.",
  "text: Yes, cancel it": "Sí, cancelarlo",
  "text: Keep the session": "Mantener el diálogo",
  "text: Reopen session": "Reabrir diálogo",
  "text: Reopen this session?": "¿Reabrir este diálogo?",
  "text: We'll email everyone who had signed up, and they needn't ask again. Anyone who can no longer be given their seat, such as someone who has another at the same time, is taken off the list.": "Avisaremos por correo a todas las personas que se habían inscrito, y no tendrán que inscribirse de nuevo. Quien ya no pueda recuperar su asiento, por ejemplo por tener otro a la misma hora, saldrá de la lista.",
  "text: Yes, reopen it": "Sí, reabrirlo",
  "text: Leave it canceled": "Dejarlo cancelado",
  "text: This session's starting time has come, so it can't be reopened.": "Ya llegó la hora de inicio de este diálogo, así que no se puede reabrir.",
  "text: Open sessions": "Diálogos abiertos",
  "text: Seats taken": "Asientos ocupados",
  "text: Seats kept": "Asientos reservados",
  "text: Upcoming": "Próximas",
  "text: Past": "Pasadas",
  "text: There are no sessions here yet.": "Aún no hay diálogos aquí.",
  "text: Every minimum is met": "Todos los mínimos cumplidos",
  "text: Session": "Diálogo",
  "text: Seated": "Con asiento",
  "text: Still lacks": "Aún faltan",
  "text: Talk about Chile's constitution, at a table with room for every voice": "Conversa sobre la constitución de Chile en una mesa con espacio para cada voz",
  "text: Tell us your age group and your district. First we'll explain who can see them or work them out.": "Dinos tu grupo de edad y tu comuna. Antes te explicaremos quién puede verlos o deducirlos.",
  "text: Ask for a seat. It's yours, unless it's being kept for a group that the table still lacks.": "Pide un asiento. Es tuyo, salvo que esté reservado para un grupo que aún falta en la mesa.",
  "text: If you have to wait, we'll show you sessions that have room for you now.": "Si te toca esperar, te mostraremos diálogos que sí pueden recibirte ahora.",
  "text: Suggestions": "Sugerencias",
  "text: No matches": "Sin coincidencias",
  "text: OK": "Aceptar",
  "text: Notifications": "Notificaciones",
  "text: This browser is too old for this page, so parts of it may not work.": "Este navegador es demasiado antiguo, así que puede que partes de la página no funcionen.",
  "text: A password has to be 1 to 4,096 bytes.": "Una contraseña debe tener entre 1 y 4.096 bytes.",
  "text: A service that this site needs isn't available. Please try again.": "Un servicio que este sitio necesita no está disponible. Inténtalo de nuevo.",
  "text: Give your age group and district first.": "Primero indica tu grupo de edad y tu comuna.",
  "text: Sign in again first.": "Primero vuelve a iniciar sesión.",
  "text: That account has been disabled.": "Esa cuenta está desactivada.",
  "text: That account needs a code to sign in, and this page can't take one.": "Esa cuenta necesita un código para iniciar sesión, y esta página no puede recibirlo.",
  "text: That code is wrong or has expired.": "Ese código es incorrecto o venció.",
  "text: That day and time have already passed.": "Ese día y esa hora ya pasaron.",
  "text: That didn't go through, because this has changed since you saw it. Please check it and try again.": "No se hizo porque esto cambió desde que lo viste. Revísalo e inténtalo de nuevo.",
  "text: That email address already has an account. If it's yours, sign in.": "Ese correo ya tiene una cuenta. Si es tuyo, inicia sesión.",
  "text: That isn't a valid email address.": "Ese correo no es válido.",
  "text: That isn't a valid name or email address.": "Ese nombre o correo no es válido.",
  "text: That isn't your current password.": "Esa no es tu contraseña actual.",
  "text: That isn't your password.": "Esa no es tu contraseña.",
  "text: That name or email address already has an account.": "Ese nombre o correo ya tiene una cuenta.",
  "text: That name or email address already has an account. If it's yours, sign in.": "Ese nombre o correo ya tiene una cuenta. Si es tuyo, inicia sesión.",
  "text: That password is too common.": "Esa contraseña es demasiado común.",
  "text: That's only for facilitators.": "Eso es solo para quienes facilitan.",
  "text: That's only for this session's own facilitator.": "Eso es solo para quien facilita este diálogo.",
  "text: The minimums by age, or those by district, add up to more than the seats.": "Los mínimos por edad, o los mínimos por comuna, suman más que los asientos.",
  "text: The password can't be the name that you sign in with.": "La contraseña no puede ser el nombre con que inicias sesión.",
  "text: The password is too long. It can be at most {count} bytes.": "La contraseña es demasiado larga. Puede tener hasta {count} bytes.",
  "text: The password is too long. It can have at most {count} characters.": "La contraseña es demasiado larga. Puede tener hasta {count} caracteres.",
  "text: The password is too short. It needs at least {count} characters.": "La contraseña es demasiado corta. Necesita al menos {count} caracteres.",
  "text: There have been too many attempts. Try again later.": "Ha habido demasiados intentos. Inténtalo más tarde.",
  "text: There's no such session.": "Ese diálogo no existe.",
  "text: This link has been used or has expired.": "Este enlace ya se usó o venció.",
  "text: This site can't send email yet.": "Este sitio aún no puede enviar correos.",
  "text: This site has no room to save that. Please try again later.": "Este sitio no tiene espacio para guardarlo. Inténtalo más tarde.",
  "text: Those details don't match an account.": "Esos datos no corresponden a ninguna cuenta.",
  "text: With the people already seated, that leaves too few seats to meet the minimums. Add seats, or lower a minimum.": "Con las personas que ya tienen asiento, quedan muy pocos para cumplir los mínimos. Agrega asientos o baja un mínimo.",
  "text: With those details, your seat at “{title}” would be one that's kept for other groups. Give it up first.": "Con esos datos, tu asiento en “{title}” sería uno reservado para otros grupos. Libéralo primero.",
  "text: You don't have enough storage left for that.": "No te queda espacio suficiente para eso.",
  "text: You need an invitation to join.": "Necesitas una invitación para crear una cuenta.",
  "text: You sign in with your organization's account, so you can't add another way to sign in.": "Inicias sesión con la cuenta de tu organización, así que no puedes agregar otra forma de ingreso.",
  "text: You've already been invited. To choose a password, open the link in your invitation. If that's lost or has expired, ask to be invited again.": "Ya tienes una invitación. Para elegir una contraseña, abre su enlace. Si se perdió o venció, pide que te inviten de nuevo.",
  "text: Your account has been created. Please sign in.": "Tu cuenta se creó. Inicia sesión.",
  "text: This session has just changed. Read it again.": "Este diálogo acaba de cambiar. Léelo de nuevo.",
  "text: Your place has just changed, so you still have it.": "Tu puesto acaba de cambiar, así que aún lo conservas.",
  "text: Your seats at that time have just changed, so you haven't moved. Check them again.": "Tus asientos a esa hora acaban de cambiar, así que no te cambiaste. Revísalos de nuevo.",
  "text: This table has no seat for you now, so you haven't moved, and you keep your places.": "Esta mesa ahora no tiene un asiento para ti, así que no te cambiaste y conservas tus puestos.",
  "text: “{title}” has already begun, so you can't move out of it.": "“{title}” ya comenzó, así que no puedes cambiarte desde ahí.",
  "text: Overlaps a seat of yours": "Coincide con un asiento tuyo",
  "text: This table can seat you, if you give up what you have at the same time.": "Esta mesa puede recibirte si renuncias a lo que tienes a la misma hora.",
  "text: Nobody can leave or move out of a session that has begun.": "Nadie puede salir ni cambiarse de un diálogo que ya comenzó.",
  "text: Move here": "Cambiarme aquí",
  "text: You'll give up your seat at:": "Renunciarás a tu asiento en:",
  "text: You'll leave the waiting list at:": "Saldrás de la lista de espera de:",
  "text: What you give up may go to someone else at once. If this table can't seat you, nothing changes.": "Lo que dejes puede pasar de inmediato a otra persona. Si esta mesa no puede recibirte, nada cambia.",
  "text: Stay where I am": "Quedarme donde estoy",
  "text: Yes, move": "Sí, cambiarme",
  "text: This table has no seat for you now, and you can't wait for one while you have another at the same time.": "Esta mesa ahora no tiene un asiento para ti, y no puedes esperar uno mientras tengas otro a la misma hora.",
  "text: Whenever you get a seat, you leave every waiting list that overlaps it.": "Cuando recibes un asiento, sales de todas las listas de espera que coinciden en horario con él.",
  "text: The places marked below overlap a seat of yours, and you can't be at both. Please choose one, and give up the other on its page.": "Los puestos marcados abajo coinciden en horario con un asiento tuyo, y no puedes estar en ambos. Elige uno y renuncia al otro en su página.",
  "text: You have a seat at the same time at:": "Tienes un asiento a la misma hora en:",
  "text: You can't be at both, so please choose one and give up the other.": "No puedes estar en ambos, así que elige uno y renuncia al otro.",
  "text: If your turn comes here first, you'll keep that seat and leave this waiting list.": "Si antes llega tu turno aquí, conservarás ese asiento y saldrás de esta lista de espera.",
  "text: If you get a seat here, you'll leave the waiting list at:": "Si recibes un asiento aquí, saldrás de la lista de espera de:",
  "text: You can't ask for this session while you have a seat at “{title}”, which overlaps it.": "No puedes inscribirte en este diálogo mientras tengas un asiento en “{title}”, que coincide en horario."
}
