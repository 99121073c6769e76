// How many duels each of two friends has won against the other.
import ../friends { Friends }
import ../session

pub view Score(friends: Friends) {
  live wins = session.score_between(friends)

  <p class="score">
    if @wins.you == 0 and @wins.rival == 0 {
      "No score yet between {friends.names.you} and {friends.names.rival}"
    } else {
      "Duels won: " <bdi>{friends.names.you}</bdi> " " <b>{@wins.you}</b> ", "
      <bdi>{friends.names.rival}</bdi> " " <b>{@wins.rival}</b>
    }
  </p>
}
