// The workspace that's being edited.
import ./rules/sample { sample }

pub var work = sample()
pub live diagram = @work.diagram
pub live policy = @work.policy
