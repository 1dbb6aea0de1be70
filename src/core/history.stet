// The lists of steps that have been shown for a day since its plan was last put. Someone may be
// following any of them.
//
// A showing is withdrawn if the last movement before it is undone, since its list may only have
// been found for that mistake. The showings that stand are then just those from before the mistake.
import sql { Row }
import ./loads { Load }
import ./step_list { StepList }

// A list that the database has, or is about to. Its id follows from what's in it, so it's known
// before the list is saved. It's withdrawn if all of its showings are.
pub data KeptList { id: Int, list: StepList, is_withdrawn: Bool = false }

pub fn KeptList.new(take list: StepList) -> KeptList { KeptList { id: list.id(), list } }

// One time that a list was shown, by a read or by the reply that accepted it. A list of tomorrow's
// starts from one of today's, unless today's had no steps left.
pub data Showing { list_id: Int, starts_from: Int?, is_withdrawn: Bool }
pub Showing is Row

// A read tries the last shown first, and any that are withdrawn after the rest. Both are in that
// order. It has every showing, but only the lists that have been read from the database.
pub data History { showings: List<Showing>, lists: List<KeptList>, last_movement: Int? }

// The showings are given from the last to the first, and the lists by their ids.
pub fn History.new(
  take showings: List<Showing>,
  take by_id: Map<Int, StepList>,
  last_movement: Int?,
) -> History {
  showings.sort_by(showing => showing.is_withdrawn)
  lists = showings.filter_map(showing => KeptList {
    id: showing.list_id,
    list: try by_id.swap_remove(showing.list_id),
    is_withdrawn: showing.is_withdrawn,
  })

  History { showings, lists, last_movement }
}

pub fn History.find(self, id: Int) -> read KeptList? { @lists.first_where(kept => kept.id == id) }

// Those that its lists have to be told about, once they're unloaded.
pub fn History.loads(self) -> List<Load> { @lists.flat_map(kept => kept.list.loads()) }
