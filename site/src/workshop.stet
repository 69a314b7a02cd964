// The hill that's being worked on, and what's set out on it.
import ./rules/hills { Hill }
import ./rules/layout { Layout }

pub var layout = Layout(:bank)
pub live hill = @layout.hill
pub live run = @layout.roll()

pub fn choose_hill(chosen: Hill) { @layout = Layout(chosen) }
