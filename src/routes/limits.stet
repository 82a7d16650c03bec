// Limits that several files' routes share.
import server/http

// For a route that rewrites the whole class's submissions in one change.
pub const class_wide = http.Options { memory: 1 << 30, cpu: 5s }
