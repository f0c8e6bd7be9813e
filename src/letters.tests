// Returns the news in a letter that an earlier build saved as a job.
fn news_in_job(fields: Str) -> List<News> {
  copy json.decode_saved<Letter>(`{"guest_id":"ann","session_id":"1",` + fields + "}").news
}

test news_in_job {
  `"news":"seated"`                                => [:seated]
  `"news":"seated","more_news":"moved"`            => [:seated, :rescheduled]
  `"news":"passed_over"`                           => [:passed_over]
  `"news":"passed_over","more_news":"rescheduled"` => [:passed_over, :rescheduled]
  `"news":"removed"`                               => [:removed]
  `"news":"moved"`                                 => [:rescheduled]
  `"news":"canceled"`                              => [:canceled]
  `"news":"reopened"`                              => [:reopened]
  `"news":"reopened","more_news":"was_busy"`       => [:reopened, :was_busy]
  `"news":"reopened","more_news":"was_unfit"`      => [:reopened, :was_unfit]
}

test "a letter that an earlier build left in the outbox keeps its guest, session and lines" {
  (guest_id, session_id) = ("ann", "1")
  saved = LetterV1 { guest_id, session_id, news: :seated, more_news: :moved, lines_left: ["2"] }
  expect bytes.try_decode<Letter>(bytes.encode(saved))
    == Letter { guest_id, session_id, news: [:seated, :rescheduled], lines_left: ["2"] }
}
