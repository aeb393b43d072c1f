// Gets at the program's words, and reads them without any of the code that wrote them.
import ../problem { Problem }
import ../report
import ../sitting { Sitting }
import ../suggest { fixes_for }
import ../week { Week }
import ../wording

pub const day_titles = [
  "Monday", "Tuesday", "Wednesday", "Thursday", "Friday", "Saturday", "Sunday",
]

pub const day_length = 24 * 60

// Each fix for the problem, with what it says that it does.
pub fn suggestions(week: Week, one: Problem) -> List<Text> {
  fixes_for(week, one)
    .map(fix => "{wording.fix_sentence(week, fix)} {wording.fix_effects(week, one, fix)}")
}

// The sentences in one of the lists, such as "To cancel".
pub fn listed_under(sitting: Sitting, wanted: Str) -> List<Text> {
  sentences_in(report.lists(sitting).first_where(((title, _)) => title == wanted)?.1 else [])
}

pub fn sentences_in(lines: [Text]) -> List<Text> {
  lines.flat_map(line => line.trim_suffix(".").split_text(". ").map(sentence => "{sentence}"))
}

pub fn between(text: Str, before: Str, after: Str) -> Text {
  rest = text.cut_text(before).1 else panic("`{text}` has no `{before}`")
  rest.cut_text(after).0
}

// The minute of the week that a time means: on its own day if it has one, or else the first from
// `earliest` on.
pub fn minute_of(text: Str, earliest: Int) -> Int {
  if text.cut(' ') is (day, some(time)) {
    index = day_titles.find_where(title => title.starts_with(day)) else panic("{day} isn't a day")
    return index * day_length + minute_of(time, 0) + if time == "24:00" { day_length } else { 0 }
  }

  [hour, minute] =
    text.split(':').filter_map(part => part.to_int()) else panic("{text} isn't a time")
  earliest + (hour * 60 + minute - earliest).floor_mod(day_length)
}
