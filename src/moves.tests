// The runs of keys that tests share.
import /test/keys { down, enter, escape, home, left, right, tab, up }

// Points at the next ?, and opens it.
pub const open_suspect = "{tab}{enter}y"

// These suit seed 1, with the pointer still at the cabinet.
pub const win_monday = "v]m1y]m{open_suspect}"
pub const wrong_wall_on_monday = "wa{enter}y"
pub const lose_monday = "{wrong_wall_on_monday}a{enter}y"
pub const win_friday_by_hints = "hy2yhy{open_suspect}"
pub const lose_friday = "sa{enter}ya{enter}y"

// The rest are for the random tests. Single keys would seldom get as far as a purchase or a wall,
// so some moves are several keys.
const scope: List<Text> = [right, left, home, "]", "[", up, down, "+", "-", "v"]
const traces: List<Text> = ["m", "]m", "0", "1y", "2y", "3y", "4y", "5y"]
const walls: List<Text> = ["w", "a", "s", "d", tab, open_suspect]
const paths: List<Text> = ["e", ".", ","]

// Every list has these.
const basic = scope + traces + walls

// These leave the job on the screen with no question waiting, and buy no hint, so that the test
// can press h and count the hints itself.
pub const between_hints = basic + paths

// These leave following on, and the job on the screen. The long ones reach the crowded end of a
// trace, and the weakest path.
pub const while_following =
  basic + [right.repeat(9), right.repeat(30), ".", "....", ",", "ee", "hy", "v]m{open_suspect}"]

// These also leave questions waiting and turn to other pages. They never quit, or follow an echo,
// whose list of turns may rightly be cut short.
pub const without_following =
  basic + ["h", "hy", enter, "{enter}y", "y", "n", "?", "1", "9", "v]m{tab}"]

pub const anything = without_following + paths + ["2", "3", "4", "5", escape, "q", "qy"]

// Returns the move that a generated number stands for.
pub fn pick(moves: [Text], choice: u8) -> Str { moves[choice % moves.size] }
