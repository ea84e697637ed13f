// The kinds of work that a step can ask for, and that a shop can say it does.
pub table Process | label: Str {
  cutting         | "Cutting"
  machining       | "Machining"
  skiving         | "Skiving"
  forming         | "Forming"
  joining         | "Joining"
  lapping         | "Lapping"
  plating         | "Plating"
  anodizing       | "Anodizing"
  testing         | "Testing"
  other           | "Other work"
}
