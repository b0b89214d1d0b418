// Request limits for the routes that need more than the server's defaults.
import server/http

// For a route that replays, commits or deletes a whole sale. Comparing two drafts of the largest
// sale takes about 300 MB and a few seconds.
pub const whole_sale = http.Options { time_limit: 2m, cpu: 2s, memory: 768 << 20 }
