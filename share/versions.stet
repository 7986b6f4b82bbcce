// A thread's first message has version 1, so this is older than any message's.
pub const no_version = 0
