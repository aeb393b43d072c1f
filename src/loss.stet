// What went, and why. An arrangement can go when a week is opened again, or at any choice.
import ./booking { Booking, bookings_of }
import ./change { Change }
import ./dropping { Settled }
import ./week { Week }
import ./wording

// The screen names them in this order.
pub table Reason | title: Str {
  taken_back     | "Taken back"
  impossible     | "No longer possible"
  needless       | "No longer needed"
}

pub data Loss { reason: Reason, sentence: Text }

// The bookings that didn't come back. They keep the book's words, as the file may have lost a name.
pub fn on_opening(booked: [Booking], settled: Settled, original: Week) -> List<Loss> {
  booked.filter(each => not each.is_among(settled.standing, original)).map(each => Loss {
    reason: if each.is_among(settled.dropped, original) { :needless } else { :impossible },
    sentence: each.sentence,
  })
}

// The one that's taken back and those that needed it, in the words of the list that it was picked
// from.
pub fn on_taking_back(
  taken: Change,
  impossible: [Change],
  stood: [Change],
  original: Week,
) -> List<Loss> {
  bookings_of(stood, original)
    .filter(each => each.is_among(impossible + [taken], original))
    .map(each => Loss {
      reason: if each.is_among([taken], original) { :taken_back } else { :impossible },
      sentence: each.sentence,
    })
}

// What a choice made needless, in the order in which it went.
pub fn on_dropping(dropped: [Change], original: Week) -> List<Loss> {
  dropped
    .filter(made => not is_move_back(made, original))
    .map(made => Loss { reason: :needless, sentence: wording.change_sentence(original, made) })
}

// Moving a meeting back to where it was written was never something to arrange.
fn is_move_back(made: Change, original: Week) -> Bool {
  made is :move(adult, index, span) and span == original.adults[adult].meetings[index].written
}
