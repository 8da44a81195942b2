// What a post can be about. A topic only helps people to read the board, and never changes how far
// a post goes.

pub table Topic  | label: Str     | example: Str {
  heads_up       | "Heads-up"     | "Burst water main, so fill a kettle now"
  lost_and_found | "Lost & found" | "Have you seen our ginger cat?"
  help_wanted    | "Help wanted"  | "Could anyone lend a long ladder?"
  giving_away    | "Giving away"  | "More plums than we can eat"
  get_together   | "Get-together" | "Litter pick in the park on Saturday"
}
