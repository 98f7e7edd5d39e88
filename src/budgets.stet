// The time and memory that a request may use, where the library's defaults are too small.
import server/http

// For a route that may read every report, or whose reply has no pages.
pub const whole_archive = http.Options { cpu: 30s, time_limit: 60s, memory: 1 << 30 }
