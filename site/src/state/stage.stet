// Which view of the diagram is showing.

pub type Tab = drawing | chart | table

pub var shown = Tab.drawing

pub fn show(tab: Tab) { @shown = tab }
