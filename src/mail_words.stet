// All that a guest's mail can say. Each mail is in Spanish and then in English.
import ./letters { News }

pub table subject_for(news: News) -> Str {
  :seated                             => "Tienes un asiento / You have a seat"
  :passed_over                        => left_line_subject
  :removed or :was_busy or :was_unfit => "Ya no estás en la lista / You're no longer on the list"
  :rescheduled                        => "Cambió el horario o el lugar / The time or place has changed"
  :canceled                           => "Se canceló el diálogo / The session is canceled"
  :reopened                           => "El diálogo se reabrió / The session is on again"
}

pub const left_line_subject = "Saliste de una lista de espera / You've left a waiting list"
pub const lines_heading = "Listas de espera de las que saliste / Waiting lists that you left"

pub const overlaps_heading =
  "Tus otros diálogos a la misma hora / Your other sessions at the same time"

pub type Sentence =
  | seated
  | passed_over
  | removed
  | rescheduled
  | also_rescheduled
  | canceled
  | reopened
  | has_seat
  | in_line
  | has_no_place
  | was_busy
  | was_unfit
  | left_lines
  | must_choose

pub table Sentence.in_spanish(self) -> Str {
  :seated           => "Se abrió un asiento y es tuyo. Si ya no puedes ir, libéralo para otra persona."
  :passed_over      => "Llegó tu turno en este diálogo cuando ya tenías un asiento a la misma hora. Por eso conservaste ese asiento y saliste de esta lista de espera."
  :removed          => "Quien facilita este diálogo te quitó de su lista."
  :rescheduled      => "Cambió la fecha, la hora, la duración o el lugar de este diálogo. Conservas tu puesto."
  :also_rescheduled => "Además, cambió la fecha, la hora, la duración o el lugar de este diálogo."
  :canceled         => "Lo sentimos: este diálogo se canceló."
  :reopened         => "Este diálogo se reabrió, y se hará en el horario y el lugar que se indican abajo."
  :has_seat         => "Tienes un asiento. Si ya no puedes ir, libéralo para otra persona."
  :in_line          => "Estás en la lista de espera."
  :has_no_place     => "No tienes un asiento ni estás en la lista de espera."
  :was_busy         => "Tenías otro asiento a la misma hora, así que lo conservaste y saliste de la lista de este diálogo."
  :was_unfit        => "Con tus nuevos datos, tu asiento habría sido uno reservado para otros grupos, así que saliste de la lista de este diálogo."
  :left_lines       => "Al recibir un asiento aquí, saliste de las listas de espera que coincidían en horario."
  :must_choose      => "Ahora coincide en horario con otro de tus diálogos. Por favor, elige a cuál irás."
}

pub table Sentence.in_english(self) -> Str {
  :seated           => "A seat has opened, and it's yours. If you can't come, give it up for someone else."
  :passed_over      => "Your turn came at this session while you had a seat at the same time. So you kept that seat, and left this waiting list."
  :removed          => "This session's facilitator has taken you off its list."
  :rescheduled      => "This session's day, time, length or place has changed. You keep your place."
  :also_rescheduled => "This session's day, time, length or place has also changed."
  :canceled         => "We're sorry: this session has been canceled."
  :reopened         => "This session is on again, at the time and place below."
  :has_seat         => "You have a seat. If you can't come, give it up for someone else."
  :in_line          => "You're on the waiting list."
  :has_no_place     => "You have no seat, and aren't on the waiting list."
  :was_busy         => "You had another seat at the same time, so you kept that one, and left this session's list."
  :was_unfit        => "With your new details, your seat would have been one that's kept for other groups, so you left this session's list."
  :left_lines       => "When you got a seat here, you left the waiting lists that overlapped it."
  :must_choose      => "It now overlaps another of your sessions. Please choose which one you'll go to."
}
