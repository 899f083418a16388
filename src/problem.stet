// Every failure of the package, and its message.

pub type Problem =
  | repeated_place(Text)
  | negative_share(Text)
  | unknown_place(Text)
  | no_shares
  | cut_off(List<List<Text>>)
  | stranded(Text)
  | too_many_places(count: Int, limit: Int)
  | bad_momentum(Int)
  | share_too_large(place: Text, limit: Int)
  | no_move(from: Text, to: Text)
  | too_many_states(count: Int, limit: Int)
  | place_without_share(Text)

Problem is Shown {
  fn text(self) -> Text {
    match self {
      :repeated_place(name) => "the place {name} is listed twice"
      :negative_share(name) => "the place {name} has a negative share"
      :unknown_place(name) => "there's no place named {name}"
      :no_shares => "no place has a positive share"
      :cut_off(groups) => {
        listed = groups.map(group => "({group.join(", ")})").join(", ")
        "these groups of places are cut off from each other: {listed}"
      }
      :stranded(name) => "no place with a share can be reached from {name}"
      :too_many_places(count, limit) => {
        "too many places have a share for travel times: {count}, with a limit of {limit}"
      }
      :bad_momentum(momentum) => "the momentum is {momentum}, but has to be from 0 to 100"
      :share_too_large(name, limit) => {
        "the share of {name} is too large for momentum, whose limit on this map is {limit}"
      }
      :no_move(from, to) => "there's no move from {from} to {to}"
      :too_many_states(count, limit) => {
        "too many places and moves for travel times with momentum: {count}, with a limit of {limit}"
      }
      :place_without_share(name) => "a walker can't be sent to {name}, which has no share"
    }
  }
}
