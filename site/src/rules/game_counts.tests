import ./formats { Format }
import ./samples

test "only the games that are played are counted" {
  plans = [Format.main_round.plan(), samples.with_play_off(), samples.with_idle_groups()]
  expect plans.map(total_to_play) == [45, 9, 7]
}
