// Limits that several routes share.
import server/http

// The limits for a route that recalculates a history. They leave room for the largest site.
pub const recalculation = http.Options { cpu: 60s, memory: 1 << 30, time_limit: 120s }
