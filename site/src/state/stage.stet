// Which view of the diagram is showing.

pub type Tab = drawing | chart | table

pub var shown = Tab.drawing
pub var is_help_open = false

pub fn show(tab: Tab) { @shown = tab }
pub fn set_help_open(is_open: Bool) { @is_help_open = is_open }
