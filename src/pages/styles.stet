// The styles that the pages share.
import extra/tui { Style }

pub const good = Style { color: :green }
pub const caution = Style { color: :yellow }
pub const danger = Style { color: :red, bold: true }
pub const muted = Style { dim: true }
