// The two players of a duel. The host started it, and the guest accepted the invitation.

pub type Side = host | guest

pub fn Side.rival(self) -> Side {
  if self is :host { :guest } else { :host }
}

// One value for each player.
pub data Pair<T> { host: T, guest: T }

pub fn Pair.of(self, side: Side) -> edit T {
  if side is :host { @host } else { @guest }
}
