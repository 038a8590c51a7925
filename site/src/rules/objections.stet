// Why an edit can't be made, or a saved tournament can't be read. Those about wires are a
// `Refusal`, in plan.stet.

pub table Objection       | message: Str {
  rounds_out_of_range     | "A tournament can have from 1 to 12 rounds."
  round_in_use            | "Only an empty round can be removed."
  too_many_teams          | "A tournament can have at most 64 teams."
  too_many_seats          | "The groups and matches can have at most 1,000 slots in all."
  same_team_name          | "Two teams can't have the same name."
  blank_name              | "A name can't be blank."
  game_is_carried         | "A carried game has no time, court or score of its own."
  match_cannot_carry      | "Only a group can carry results over."
  fill_with_too_few_hours | "The hall isn't open long enough for one game. It must close by 24:00 on the day that it opens."
  fill_past_last_day      | "The games don't fit in a week. Add courts, or keep the hall open for longer."
  delay_past_last_day     | "No games were moved, since one would start after Day 7."
}
