// The search's verdict on an impossible motif, for the tests of the modules that go on from there.
import ../bracelet/motif { Motif }
import ../deadline { Deadline }
import ../search/search { Untieable }

pub fn verdict_on(motif: Motif) -> Untieable {
  :impossible(untieable, _) =
    search.find_chart(motif, Deadline.after(1s)) else panic("it has a chart")
  untieable
}
