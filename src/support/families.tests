// Families for other modules' tests.
import time { Date }
import ../clock { Span }
import ../week { Week }
import ../week_file

pub const town = """
  travel Home School 10
  travel Home Nursery 15
  travel Home Office 30
  travel Home Cottage 20
  travel School Nursery 10
  travel School Office 25
  travel Nursery Office 20
  """

pub const mia = "child Mia\nattends Mon 8:00-15:00 School"
pub const office_day = "work Mon 9:00-17:00 Office"
pub const fixed_day = "meeting Mon 9:00-17:00 Office Conference"

pub fn family_text(ana: Str, ben: Str, others: Str = mia) -> Text {
  "{town}\nparent Ana\n{ana}\nparent Ben\n{ben}\n{others}\n"
}

pub fn family(ana: Str, ben: Str, others: Str = mia) -> Week {
  week_file.parse(family_text(ana, ben, others))
}

// Whole hours since the week began.
pub fn hours(start: Int, end: Int) -> Span { Span { start: start * 60, end: end * 60 } }

// The Monday that's this many weeks after 2027-01-11.
pub fn monday(weeks: Int) -> Date {
  Date { year: 2027, month: 1, day: 11 }.plus_days(7 * weeks) else panic("it's in the calendar")
}

// Ana's check-up and Ben's shift leave Mia alone, unless the check-up moves.
pub fn dentist_week(check_up: Str, shift: Str, moves: Str = "13:00-14:00") -> Week {
  week_file.parse("""
    travel Home Office 30
    travel Home Dentist 20
    travel Office Dentist 15
    travel Home School 10
    parent Ana
    work Mon 9:00-17:00 Office
    meeting Mon {check_up} Dentist Check-up
    moves Mon {moves}
    parent Ben
    meeting Mon {shift} Office Shift
    child Mia
    attends Mon 9:00-15:00 School
    """)
}

// Nobody can fetch Mia, or then Leo. Ana can fetch both, if she takes time off for Mia.
pub const two_pickups = """
  travel Home School 10
  travel Home Nursery 15
  travel Home Office 30
  parent Ana
  work Mon 10:00-16:00 Office
  parent Ben
  work Mon 10:00-16:00 Home
  meeting Mon 14:00-15:45 Home Review
  child Mia
  attends Mon 9:00-15:00 School
  child Leo
  attends Mon 9:00-16:00 Nursery
  extends Mon 9:00-18:00
  """

pub fn two_pickups_week() -> Week { week_file.parse(two_pickups) }

// Three pickups within a quarter of an hour, which take two adults. `more` follows Ana's work.
pub fn three_pickups_week(more: Str = "") -> Week {
  week_file.parse("""
    travel Home School 15
    travel Home Nursery 15
    travel Home Office 15
    travel School Office 15
    travel Nursery Office 5
    parent Ana
    work Fri 10:00-16:00 Office
    {more}
    parent Ben
    work Fri 10:00-15:30 Home
    child Mia
    attends Fri 8:30-15:30 School
    child Leo
    attends Fri 8:45-15:15 Nursery
    child Sam
    attends Fri 8:45-15:15 School
    """)
}

// Nobody can fetch Leo, unless he stays later.
pub const late_shifts = """
  travel Home Nursery 15
  parent Ana
  meeting Mon 9:00-16:30 Home Shift
  parent Ben
  meeting Mon 9:00-17:00 Home Shift
  child Leo
  attends Mon 8:30-16:00 Nursery
  extends Mon 8:30-18:00
  """

// Leo's session is on line 9, and ends with these words. Only Gran could fetch Mia.
pub fn cottage_day(ending: Str) -> Text {
  """
    travel Home School 10
    travel Home Cottage 20
    travel School Cottage 15
    parent Ana
      meeting Mon 10:00-16:30 Home Shift
    parent Ben
      meeting Mon 10:00-16:30 Home Shift
    child Leo
      attends Mon 9:00-17:00 {ending}
    child Mia
      attends Mon 9:00-15:00 School
    helper Gran Cottage
      offers Mon 13:00-18:00
    """
}

// Ana can be at work by 9:00 if she drops off Leo and then Mia, but not straight from Nursery.
pub const school_run = """
  travel Home Nursery 15
  travel Home School 10
  travel Home Office 30
  travel Nursery School 10
  travel School Office 20
  parent Ana
    work Mon 9:00-14:00 Office
  parent Ben
    meeting Mon 6:00-14:00 Home Shift
  child Leo
    attends Mon 8:30-16:00 Nursery
  child Mia
    attends Mon 8:40-15:00 School
  """

pub const catch_up = "meeting Mon 14:00-14:30 Home Catch-up\nmoves Tue 10:00-11:00"
pub const review = "meeting Mon 15:00-16:00 Home Review\nmoves Tue 10:00-11:00"

// Mia's pickup is at 15:00, and is 20 minutes from Home.
pub fn home_workers(ana: Str, ben: Str = "work Mon 12:00-18:00 Home") -> Week {
  week_file.parse("""
    travel Home School 20
    parent Ana
    {ana}
    parent Ben
    {ben}
    child Mia
    attends Mon 9:00-15:00 School
    """)
}

// Nobody can fetch Mia and Leo, whose session is on line 9.
pub const shared_pickup = """
  travel Home School 10
  parent Ana
    meeting Mon 9:00-17:00 Home Shift
  parent Ben
    meeting Mon 9:00-17:00 Home Shift
  child Mia
    attends Mon 8:30-15:00 School
  child Leo
    attends Mon 8:30-15:00 School
  """
