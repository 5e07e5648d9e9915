// What the random tests type. Single keys would seldom get as far as a purchase or a wall, so some
// moves are several keys. A list leaves a move out only if it would spoil what its tests check.
import /test/keys { down, enter, escape, home, left, right, tab, up }

const scope: List<Text> = [right, left, home, "]", "[", up, down, "+", "-", "v"]
const traces: List<Text> = ["m", "]m", "0", "1y", "2y", "3y", "4y", "5y"]
const walls: List<Text> = ["w", "a", "s", "d", tab, "{tab}{enter}y"]
const paths: List<Text> = ["e", ".", ","]

// Every list has these.
const basic = scope + traces + walls

// These leave the job on the screen with no question waiting, and buy no hint, so that the test
// can press h and count the hints itself.
pub const between_hints = basic + paths

// These leave following on, and the job on the screen. The long ones reach the crowded end of a
// trace, and the weakest path.
pub const while_following =
  basic + [right.repeat(9), right.repeat(30), ".", "....", ",", "ee", "hy", "v]m{tab}{enter}y"]

// These also leave questions waiting and turn to other pages. They never quit, or follow an echo,
// whose list of turns may rightly be cut short.
pub const without_following =
  basic + ["h", "hy", enter, "{enter}y", "y", "n", "?", "1", "9", "v]m{tab}"]

pub const anything = without_following + paths + ["2", "3", "4", "5", escape, "q", "qy"]

// Returns the move that a generated number stands for.
pub fn pick(moves: [Text], choice: u8) -> Str { moves[choice % moves.size] }
