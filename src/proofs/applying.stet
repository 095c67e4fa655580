// What each half of applying a merge leaves alone, so that neither undoes the other's work.
part of applying

spec fn only_sets_aside(before: State, after: State, id: Str, merge: Merge) -> Bool {
  every place: Place {
    if place.0 == merge.target {
      before.set_aside.row((id, place.1)) is not none or is_kept(before, after, place)
    } else {
      after.items.row(place) == before.items.row(place)
    }
  }
}

spec fn only_pours(before: State, after: State, id: Str, merge: Merge) -> Bool {
  every place: Place {
    if place.0 == merge.target {
      is_kept(before, after, place)
    } else {
      after.items.row(place) == before.items.row(place)
        or (after.items.row(place) is none and is_shown_to_move(before, id, merge, place))
    }
  }
}
