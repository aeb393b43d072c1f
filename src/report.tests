import ./support/families { dentist_week, family, fixed_day, mia, office_day }
import ./support/small_world { awkward_week }
import ./wording

fn monday(sitting: Sitting) -> List<Text> {
  handoffs.for_day(sitting.plan, :monday).map(handoff_line)
}

test "the plan lists each handoff and trip, and when to leave" {
  week = family(
    "work Mon 6:00-14:35 Office\nmeeting Mon 19:00-20:00 Home Call",
    "work Mon 9:00-18:30 Office",
    "{mia}\nchild Leo\nattends Mon 8:10-15:10 Nursery",
  )
  expect monday(Sitting.new(week)) == [
    " 0:00  Ben has Mia and Leo at Home",
    " 7:50  Ben takes Mia and Leo from Home to School, arriving 8:00",
    " 8:00  Ben hands Mia to School",
    " 8:00  Ben takes Leo from School to Nursery, arriving 8:10",
    " 8:10  Ben hands Leo to Nursery",
    "15:00  Ana collects Mia from School (Ana leaves Office at 14:35)",
    "15:00  Ana takes Mia from School to Nursery, arriving 15:10",
    "15:10  Ana collects Leo from Nursery",
    "15:10  Ana takes Mia and Leo from Nursery to Home, arriving 15:25",
    "19:00  Ana hands Mia and Leo to Ben at Home (Ben leaves Office at 18:30)",
  ]
}

test "an unfinished plan says so, and shows its gaps" {
  sitting = Sitting.new(family(office_day, fixed_day))
  expect text(sitting).starts_with("NOT covered: 1 problem left.\n")
  expect monday(sitting).last_items(3) == [
    "15:00  NOBODY takes Mia from School to Home",
    "15:10  NOBODY has Mia at Home until 17:30",
    "17:30  Ana has Mia at Home",
  ]
}

test "a trip across midnight doesn't set out a second time" {
  night_shift = "meeting Mon 18:00-6:00+1 Office Shift"
  sitting = Sitting.new(family("", night_shift, "child Mia\nattends Mon 20:00-23:45 Cottage"))
  expect monday(sitting).last()?.ends_with("takes Mia from Cottage to Home, arriving 0:05") == true
  expect handoffs.for_day(sitting.plan, :tuesday).map(handoff_line)
    == [" 0:00  Ana is on the way from Cottage to Home with Mia, arriving 0:05"]
}

test "a finished plan has the tally and what to arrange" {
  call = "meeting Mon 16:00-17:00 Office Call\nmoves Mon 9:00-12:00"
  var sitting = Sitting.new(family("{office_day}\n{call}", fixed_day))
  sitting.choose(0)
  expect text(sitting).lines().first_items(10) == [
    "The week is covered.",
    "",
    "Tally",
    "  Ana gave up 2 h 25 min of work, and moved 1 meeting",
    "  Ben gave up 0 min of work, and moved 0 meetings",
    "",
    "To arrange",
    "  Ana moves Call from Mon 16:00 to Mon 11:00–12:00. Ana takes Mon 14:35–17:00 off work.",
    "",
    "Monday",
  ]
}

test "the plan says NOBODY exactly when it isn't covered" (seed: u64) {
  sitting = Sitting.new(awkward_week(seed))
  expect text(sitting).contains("NOBODY") != text(sitting).starts_with(covered)
}

test "a parent who will have a short wait at the door is told when to leave" {
  sitting = Sitting.new(family("work Mon 9:00-14:30 Office", fixed_day))
  expect monday(sitting).has("15:00  Ana collects Mia from School (Ana leaves Office at 14:30)")
}

test "a meeting that's moved back to where it was isn't counted as moved" {
  others = """
    child Mia
    child Leo
    attends Mon 12:40-13:00 Home Tutor
    child Sam
    attends Mon 12:40-14:20 Home Tutor
    """
  ben = "work Mon 13:40-16:20 Home\nmeeting Mon 12:40-13:00 Home Call\nmoves Mon 11:40-14:00"
  var sitting = Sitting.new(family("meeting Mon 11:00-13:40 Cottage Visit", ben, others))
  sitting.choose(0)
  expect tally(sitting)[1].ends_with("moved 1 meeting")

  expect wording.fix_sentence(sitting.plan.week, sitting.fixes[0])
    .starts_with("Ben moves Call from Mon 13:40 to Mon 12:40–13:00.")
  sitting.choose(0)
  expect tally(sitting)[1].ends_with("moved 0 meetings")
  expect not arrangements(sitting).any(line => line.contains("moves"))
  expect notices(sitting) == ["No longer needed: Ben moves Call from Mon 12:40 to Mon 13:40–14:00."]
}

test "a helper who brings a child to her own session doesn't hand him to herself" {
  shift = "meeting Mon 7:00-16:00 Home Shift"
  others =
    "child Leo\nattends Mon 9:00-17:00 Cottage Gran\nhelper Gran Cottage\noffers Mon 6:00-9:00"
  var sitting = Sitting.new(family(shift, shift, others))
  sitting.choose(0)
  expect arrangements(sitting) == ["Ask Gran for Mon 6:40–9:00, travel included."]
  expect monday(sitting)[2..4] == [
    " 8:40  Gran takes Leo from Home to Cottage, arriving 9:00",
    " 9:00  Gran has Leo at Cottage",
  ]
}

test "a school doesn't hand a child to itself between two sessions" {
  twice = "child Mia\nattends Mon 9:00-12:00 School\nattends Mon 12:00-15:00 School"
  expect monday(Sitting.new(family("", "", twice)))[3..6] == [
    " 9:00  Ben hands Mia to School",
    "12:00  School has Mia",
    "15:00  Ben collects Mia from School (Ben leaves Home at 14:50)",
  ]
}

test "the tally has the work that a moved meeting takes" {
  var sitting = Sitting.new(dentist_week("19:00-20:00", "18:30-21:00"))
  sitting.choose(0)
  expect verdict(sitting) == covered
  expect tally(sitting)[0] == "Ana gave up 1 h 30 min of work, and moved 1 meeting"
}
