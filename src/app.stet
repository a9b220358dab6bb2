// What the user is looking at, and what she can do. This module knows nothing about the screen.
import ./audit { Audit }

// The app is copied for each key, so the audit is shared.
pub type App { pub readonly audit: Frozen<Audit> }

pub fn App.new(take audit: Audit) -> App { App { audit: Frozen.of(audit) } }
