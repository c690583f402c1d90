// What holds of a figure in either formation. None of this runs. It's what figures.stet is proved
// to do, so keep it apart from that code, or one slip would change both.
part of figures

// The beats that README.md gives each figure.
pub spec fn Figure.has_time(self, beats: Int) -> Bool {
  match self {
    :circle(_, places) | :star(_, places) => 2 * beats >= 3 * places
    :allemande(_, _, halves) | :do_si_do(_, halves) => beats >= 2 * halves
    :swap(_) | :balance(_) | :balance_ring | :california_twirl(_) | :pass_through(_) => beats >= 2
    :swing(_) | :forward_and_back(_) => beats >= 4
    :chain(_) | :right_and_left_through(_) => beats >= 6
    :hey(_, halves) => beats >= 6 * halves
    :petronella => beats >= 3
    :turn_alone => beats >= 1
    :at_once(first, second) => first.has_time(beats) and second.has_time(beats)
    :big_circle(_) | :role_forward_and_back(_) | :promenade(_) => beats >= 4
    :grand_right_and_left(_, count) => beats >= 2 * count
  }
}
