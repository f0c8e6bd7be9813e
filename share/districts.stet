// Chile's regions from north to south, and its 346 comunas, which the app calls districts. A
// district is saved by its case, so correct a spelling in its label only.

pub table Region | label: Str {
  arica          | "Arica y Parinacota"
  tarapaca       | "Tarapacá"
  antofagasta    | "Antofagasta"
  atacama        | "Atacama"
  coquimbo       | "Coquimbo"
  valparaiso     | "Valparaíso"
  metropolitana  | "Metropolitana"
  ohiggins       | "O'Higgins"
  maule          | "Maule"
  nuble          | "Ñuble"
  biobio         | "Biobío"
  araucania      | "La Araucanía"
  los_rios       | "Los Ríos"
  los_lagos      | "Los Lagos"
  aysen          | "Aysén"
  magallanes     | "Magallanes"
}

pub table District     | label: Str             | region: Region {
  arica                | "Arica"                | :arica
  camarones            | "Camarones"            | :arica
  general_lagos        | "General Lagos"        | :arica
  putre                | "Putre"                | :arica
  alto_hospicio        | "Alto Hospicio"        | :tarapaca
  camina               | "Camiña"               | :tarapaca
  colchane             | "Colchane"             | :tarapaca
  huara                | "Huara"                | :tarapaca
  iquique              | "Iquique"              | :tarapaca
  pica                 | "Pica"                 | :tarapaca
  pozo_almonte         | "Pozo Almonte"         | :tarapaca
  antofagasta          | "Antofagasta"          | :antofagasta
  calama               | "Calama"               | :antofagasta
  maria_elena          | "María Elena"          | :antofagasta
  mejillones           | "Mejillones"           | :antofagasta
  ollague              | "Ollagüe"              | :antofagasta
  san_pedro_de_atacama | "San Pedro de Atacama" | :antofagasta
  sierra_gorda         | "Sierra Gorda"         | :antofagasta
  taltal               | "Taltal"               | :antofagasta
  tocopilla            | "Tocopilla"            | :antofagasta
  alto_del_carmen      | "Alto del Carmen"      | :atacama
  caldera              | "Caldera"              | :atacama
  chanaral             | "Chañaral"             | :atacama
  copiapo              | "Copiapó"              | :atacama
  diego_de_almagro     | "Diego de Almagro"     | :atacama
  freirina             | "Freirina"             | :atacama
  huasco               | "Huasco"               | :atacama
  tierra_amarilla      | "Tierra Amarilla"      | :atacama
  vallenar             | "Vallenar"             | :atacama
  andacollo            | "Andacollo"            | :coquimbo
  canela               | "Canela"               | :coquimbo
  combarbala           | "Combarbalá"           | :coquimbo
  coquimbo             | "Coquimbo"             | :coquimbo
  illapel              | "Illapel"              | :coquimbo
  la_higuera           | "La Higuera"           | :coquimbo
  la_serena            | "La Serena"            | :coquimbo
  los_vilos            | "Los Vilos"            | :coquimbo
  monte_patria         | "Monte Patria"         | :coquimbo
  ovalle               | "Ovalle"               | :coquimbo
  paihuano             | "Paihuano"             | :coquimbo
  punitaqui            | "Punitaqui"            | :coquimbo
  rio_hurtado          | "Río Hurtado"          | :coquimbo
  salamanca            | "Salamanca"            | :coquimbo
  vicuna               | "Vicuña"               | :coquimbo
  algarrobo            | "Algarrobo"            | :valparaiso
  cabildo              | "Cabildo"              | :valparaiso
  calle_larga          | "Calle Larga"          | :valparaiso
  cartagena            | "Cartagena"            | :valparaiso
  casablanca           | "Casablanca"           | :valparaiso
  catemu               | "Catemu"               | :valparaiso
  concon               | "Concón"               | :valparaiso
  el_quisco            | "El Quisco"            | :valparaiso
  el_tabo              | "El Tabo"              | :valparaiso
  hijuelas             | "Hijuelas"             | :valparaiso
  isla_de_pascua       | "Isla de Pascua"       | :valparaiso
  juan_fernandez       | "Juan Fernández"       | :valparaiso
  la_calera            | "La Calera"            | :valparaiso
  la_cruz              | "La Cruz"              | :valparaiso
  la_ligua             | "La Ligua"             | :valparaiso
  limache              | "Limache"              | :valparaiso
  llay_llay            | "Llay-Llay"            | :valparaiso
  los_andes            | "Los Andes"            | :valparaiso
  nogales              | "Nogales"              | :valparaiso
  olmue                | "Olmué"                | :valparaiso
  panquehue            | "Panquehue"            | :valparaiso
  papudo               | "Papudo"               | :valparaiso
  petorca              | "Petorca"              | :valparaiso
  puchuncavi           | "Puchuncaví"           | :valparaiso
  putaendo             | "Putaendo"             | :valparaiso
  quillota             | "Quillota"             | :valparaiso
  quilpue              | "Quilpué"              | :valparaiso
  quintero             | "Quintero"             | :valparaiso
  rinconada            | "Rinconada"            | :valparaiso
  san_antonio          | "San Antonio"          | :valparaiso
  san_esteban          | "San Esteban"          | :valparaiso
  san_felipe           | "San Felipe"           | :valparaiso
  santa_maria          | "Santa María"          | :valparaiso
  santo_domingo        | "Santo Domingo"        | :valparaiso
  valparaiso           | "Valparaíso"           | :valparaiso
  villa_alemana        | "Villa Alemana"        | :valparaiso
  vina_del_mar         | "Viña del Mar"         | :valparaiso
  zapallar             | "Zapallar"             | :valparaiso
  alhue                | "Alhué"                | :metropolitana
  buin                 | "Buin"                 | :metropolitana
  calera_de_tango      | "Calera de Tango"      | :metropolitana
  cerrillos            | "Cerrillos"            | :metropolitana
  cerro_navia          | "Cerro Navia"          | :metropolitana
  colina               | "Colina"               | :metropolitana
  conchali             | "Conchalí"             | :metropolitana
  curacavi             | "Curacaví"             | :metropolitana
  el_bosque            | "El Bosque"            | :metropolitana
  el_monte             | "El Monte"             | :metropolitana
  estacion_central     | "Estación Central"     | :metropolitana
  huechuraba           | "Huechuraba"           | :metropolitana
  independencia        | "Independencia"        | :metropolitana
  isla_de_maipo        | "Isla de Maipo"        | :metropolitana
  la_cisterna          | "La Cisterna"          | :metropolitana
  la_florida           | "La Florida"           | :metropolitana
  la_granja            | "La Granja"            | :metropolitana
  la_pintana           | "La Pintana"           | :metropolitana
  la_reina             | "La Reina"             | :metropolitana
  lampa                | "Lampa"                | :metropolitana
  las_condes           | "Las Condes"           | :metropolitana
  lo_barnechea         | "Lo Barnechea"         | :metropolitana
  lo_espejo            | "Lo Espejo"            | :metropolitana
  lo_prado             | "Lo Prado"             | :metropolitana
  macul                | "Macul"                | :metropolitana
  maipu                | "Maipú"                | :metropolitana
  maria_pinto          | "María Pinto"          | :metropolitana
  melipilla            | "Melipilla"            | :metropolitana
  nunoa                | "Ñuñoa"                | :metropolitana
  padre_hurtado        | "Padre Hurtado"        | :metropolitana
  paine                | "Paine"                | :metropolitana
  pedro_aguirre_cerda  | "Pedro Aguirre Cerda"  | :metropolitana
  penaflor             | "Peñaflor"             | :metropolitana
  penalolen            | "Peñalolén"            | :metropolitana
  pirque               | "Pirque"               | :metropolitana
  providencia          | "Providencia"          | :metropolitana
  pudahuel             | "Pudahuel"             | :metropolitana
  puente_alto          | "Puente Alto"          | :metropolitana
  quilicura            | "Quilicura"            | :metropolitana
  quinta_normal        | "Quinta Normal"        | :metropolitana
  recoleta             | "Recoleta"             | :metropolitana
  renca                | "Renca"                | :metropolitana
  san_bernardo         | "San Bernardo"         | :metropolitana
  san_joaquin          | "San Joaquín"          | :metropolitana
  san_jose_de_maipo    | "San José de Maipo"    | :metropolitana
  san_miguel           | "San Miguel"           | :metropolitana
  san_pedro            | "San Pedro"            | :metropolitana
  san_ramon            | "San Ramón"            | :metropolitana
  santiago             | "Santiago"             | :metropolitana
  talagante            | "Talagante"            | :metropolitana
  tiltil               | "Tiltil"               | :metropolitana
  vitacura             | "Vitacura"             | :metropolitana
  chepica              | "Chépica"              | :ohiggins
  chimbarongo          | "Chimbarongo"          | :ohiggins
  codegua              | "Codegua"              | :ohiggins
  coinco               | "Coinco"               | :ohiggins
  coltauco             | "Coltauco"             | :ohiggins
  donihue              | "Doñihue"              | :ohiggins
  graneros             | "Graneros"             | :ohiggins
  la_estrella          | "La Estrella"          | :ohiggins
  las_cabras           | "Las Cabras"           | :ohiggins
  litueche             | "Litueche"             | :ohiggins
  lolol                | "Lolol"                | :ohiggins
  machali              | "Machalí"              | :ohiggins
  malloa               | "Malloa"               | :ohiggins
  marchigue            | "Marchigüe"            | :ohiggins
  mostazal             | "Mostazal"             | :ohiggins
  nancagua             | "Nancagua"             | :ohiggins
  navidad              | "Navidad"              | :ohiggins
  olivar               | "Olivar"               | :ohiggins
  palmilla             | "Palmilla"             | :ohiggins
  paredones            | "Paredones"            | :ohiggins
  peralillo            | "Peralillo"            | :ohiggins
  peumo                | "Peumo"                | :ohiggins
  pichidegua           | "Pichidegua"           | :ohiggins
  pichilemu            | "Pichilemu"            | :ohiggins
  placilla             | "Placilla"             | :ohiggins
  pumanque             | "Pumanque"             | :ohiggins
  quinta_de_tilcoco    | "Quinta de Tilcoco"    | :ohiggins
  rancagua             | "Rancagua"             | :ohiggins
  rengo                | "Rengo"                | :ohiggins
  requinoa             | "Requínoa"             | :ohiggins
  san_fernando         | "San Fernando"         | :ohiggins
  san_vicente          | "San Vicente"          | :ohiggins
  santa_cruz           | "Santa Cruz"           | :ohiggins
  cauquenes            | "Cauquenes"            | :maule
  chanco               | "Chanco"               | :maule
  colbun               | "Colbún"               | :maule
  constitucion         | "Constitución"         | :maule
  curepto              | "Curepto"              | :maule
  curico               | "Curicó"               | :maule
  empedrado            | "Empedrado"            | :maule
  hualane              | "Hualañé"              | :maule
  licanten             | "Licantén"             | :maule
  linares              | "Linares"              | :maule
  longavi              | "Longaví"              | :maule
  maule                | "Maule"                | :maule
  molina               | "Molina"               | :maule
  parral               | "Parral"               | :maule
  pelarco              | "Pelarco"              | :maule
  pelluhue             | "Pelluhue"             | :maule
  pencahue             | "Pencahue"             | :maule
  rauco                | "Rauco"                | :maule
  retiro               | "Retiro"               | :maule
  rio_claro            | "Río Claro"            | :maule
  romeral              | "Romeral"              | :maule
  sagrada_familia      | "Sagrada Familia"      | :maule
  san_clemente         | "San Clemente"         | :maule
  san_javier           | "San Javier"           | :maule
  san_rafael           | "San Rafael"           | :maule
  talca                | "Talca"                | :maule
  teno                 | "Teno"                 | :maule
  vichuquen            | "Vichuquén"            | :maule
  villa_alegre         | "Villa Alegre"         | :maule
  yerbas_buenas        | "Yerbas Buenas"        | :maule
  bulnes               | "Bulnes"               | :nuble
  chillan              | "Chillán"              | :nuble
  chillan_viejo        | "Chillán Viejo"        | :nuble
  cobquecura           | "Cobquecura"           | :nuble
  coelemu              | "Coelemu"              | :nuble
  coihueco             | "Coihueco"             | :nuble
  el_carmen            | "El Carmen"            | :nuble
  ninhue               | "Ninhue"               | :nuble
  niquen               | "Ñiquén"               | :nuble
  pemuco               | "Pemuco"               | :nuble
  pinto                | "Pinto"                | :nuble
  portezuelo           | "Portezuelo"           | :nuble
  quillon              | "Quillón"              | :nuble
  quirihue             | "Quirihue"             | :nuble
  ranquil              | "Ránquil"              | :nuble
  san_carlos           | "San Carlos"           | :nuble
  san_fabian           | "San Fabián"           | :nuble
  san_ignacio          | "San Ignacio"          | :nuble
  san_nicolas          | "San Nicolás"          | :nuble
  trehuaco             | "Trehuaco"             | :nuble
  yungay               | "Yungay"               | :nuble
  alto_biobio          | "Alto Biobío"          | :biobio
  antuco               | "Antuco"               | :biobio
  arauco               | "Arauco"               | :biobio
  cabrero              | "Cabrero"              | :biobio
  canete               | "Cañete"               | :biobio
  chiguayante          | "Chiguayante"          | :biobio
  concepcion           | "Concepción"           | :biobio
  contulmo             | "Contulmo"             | :biobio
  coronel              | "Coronel"              | :biobio
  curanilahue          | "Curanilahue"          | :biobio
  florida              | "Florida"              | :biobio
  hualpen              | "Hualpén"              | :biobio
  hualqui              | "Hualqui"              | :biobio
  laja                 | "Laja"                 | :biobio
  lebu                 | "Lebu"                 | :biobio
  los_alamos           | "Los Álamos"           | :biobio
  los_angeles          | "Los Ángeles"          | :biobio
  lota                 | "Lota"                 | :biobio
  mulchen              | "Mulchén"              | :biobio
  nacimiento           | "Nacimiento"           | :biobio
  negrete              | "Negrete"              | :biobio
  penco                | "Penco"                | :biobio
  quilaco              | "Quilaco"              | :biobio
  quilleco             | "Quilleco"             | :biobio
  san_pedro_de_la_paz  | "San Pedro de la Paz"  | :biobio
  san_rosendo          | "San Rosendo"          | :biobio
  santa_barbara        | "Santa Bárbara"        | :biobio
  santa_juana          | "Santa Juana"          | :biobio
  talcahuano           | "Talcahuano"           | :biobio
  tirua                | "Tirúa"                | :biobio
  tome                 | "Tomé"                 | :biobio
  tucapel              | "Tucapel"              | :biobio
  yumbel               | "Yumbel"               | :biobio
  angol                | "Angol"                | :araucania
  carahue              | "Carahue"              | :araucania
  cholchol             | "Cholchol"             | :araucania
  collipulli           | "Collipulli"           | :araucania
  cunco                | "Cunco"                | :araucania
  curacautin           | "Curacautín"           | :araucania
  curarrehue           | "Curarrehue"           | :araucania
  ercilla              | "Ercilla"              | :araucania
  freire               | "Freire"               | :araucania
  galvarino            | "Galvarino"            | :araucania
  gorbea               | "Gorbea"               | :araucania
  lautaro              | "Lautaro"              | :araucania
  loncoche             | "Loncoche"             | :araucania
  lonquimay            | "Lonquimay"            | :araucania
  los_sauces           | "Los Sauces"           | :araucania
  lumaco               | "Lumaco"               | :araucania
  melipeuco            | "Melipeuco"            | :araucania
  nueva_imperial       | "Nueva Imperial"       | :araucania
  padre_las_casas      | "Padre Las Casas"      | :araucania
  perquenco            | "Perquenco"            | :araucania
  pitrufquen           | "Pitrufquén"           | :araucania
  pucon                | "Pucón"                | :araucania
  puren                | "Purén"                | :araucania
  renaico              | "Renaico"              | :araucania
  saavedra             | "Saavedra"             | :araucania
  temuco               | "Temuco"               | :araucania
  teodoro_schmidt      | "Teodoro Schmidt"      | :araucania
  tolten               | "Toltén"               | :araucania
  traiguen             | "Traiguén"             | :araucania
  victoria             | "Victoria"             | :araucania
  vilcun               | "Vilcún"               | :araucania
  villarrica           | "Villarrica"           | :araucania
  corral               | "Corral"               | :los_rios
  futrono              | "Futrono"              | :los_rios
  la_union             | "La Unión"             | :los_rios
  lago_ranco           | "Lago Ranco"           | :los_rios
  lanco                | "Lanco"                | :los_rios
  los_lagos            | "Los Lagos"            | :los_rios
  mafil                | "Máfil"                | :los_rios
  mariquina            | "Mariquina"            | :los_rios
  paillaco             | "Paillaco"             | :los_rios
  panguipulli          | "Panguipulli"          | :los_rios
  rio_bueno            | "Río Bueno"            | :los_rios
  valdivia             | "Valdivia"             | :los_rios
  ancud                | "Ancud"                | :los_lagos
  calbuco              | "Calbuco"              | :los_lagos
  castro               | "Castro"               | :los_lagos
  chaiten              | "Chaitén"              | :los_lagos
  chonchi              | "Chonchi"              | :los_lagos
  cochamo              | "Cochamó"              | :los_lagos
  curaco_de_velez      | "Curaco de Vélez"      | :los_lagos
  dalcahue             | "Dalcahue"             | :los_lagos
  fresia               | "Fresia"               | :los_lagos
  frutillar            | "Frutillar"            | :los_lagos
  futaleufu            | "Futaleufú"            | :los_lagos
  hualaihue            | "Hualaihué"            | :los_lagos
  llanquihue           | "Llanquihue"           | :los_lagos
  los_muermos          | "Los Muermos"          | :los_lagos
  maullin              | "Maullín"              | :los_lagos
  osorno               | "Osorno"               | :los_lagos
  palena               | "Palena"               | :los_lagos
  puerto_montt         | "Puerto Montt"         | :los_lagos
  puerto_octay         | "Puerto Octay"         | :los_lagos
  puerto_varas         | "Puerto Varas"         | :los_lagos
  puqueldon            | "Puqueldón"            | :los_lagos
  purranque            | "Purranque"            | :los_lagos
  puyehue              | "Puyehue"              | :los_lagos
  queilen              | "Queilén"              | :los_lagos
  quellon              | "Quellón"              | :los_lagos
  quemchi              | "Quemchi"              | :los_lagos
  quinchao             | "Quinchao"             | :los_lagos
  rio_negro            | "Río Negro"            | :los_lagos
  san_juan_de_la_costa | "San Juan de la Costa" | :los_lagos
  san_pablo            | "San Pablo"            | :los_lagos
  aysen                | "Aysén"                | :aysen
  chile_chico          | "Chile Chico"          | :aysen
  cisnes               | "Cisnes"               | :aysen
  cochrane             | "Cochrane"             | :aysen
  coyhaique            | "Coyhaique"            | :aysen
  guaitecas            | "Guaitecas"            | :aysen
  lago_verde           | "Lago Verde"           | :aysen
  ohiggins             | "O'Higgins"            | :aysen
  rio_ibanez           | "Río Ibáñez"           | :aysen
  tortel               | "Tortel"               | :aysen
  antartica            | "Antártica"            | :magallanes
  cabo_de_hornos       | "Cabo de Hornos"       | :magallanes
  laguna_blanca        | "Laguna Blanca"        | :magallanes
  natales              | "Natales"              | :magallanes
  porvenir             | "Porvenir"             | :magallanes
  primavera            | "Primavera"            | :magallanes
  punta_arenas         | "Punta Arenas"         | :magallanes
  rio_verde            | "Río Verde"            | :magallanes
  san_gregorio         | "San Gregorio"         | :magallanes
  timaukel             | "Timaukel"             | :magallanes
  torres_del_paine     | "Torres del Paine"     | :magallanes
}

// Formats treat a district as one text. As 346 cases, the access test would try each of them in
// every field, and take minutes.
pub District is StandIn {
  is_lossless = true
  rejection = "must be a comuna of Chile"

  fn stand_in(self) -> Text { @name }
  fn from_stand_in(take name: Text) -> District? { District.from_name(name) }
}
