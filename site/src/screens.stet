// Which of the page's tabs is showing.

pub table Screen | label: Str {
  plan           | "Plan"
  compare        | "Compare"
  airline        | "Fleets and parts"
}

pub var current = Screen.plan

pub fn open(screen: Screen) { @current = screen }
