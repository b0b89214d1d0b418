// Request limits for the routes that need more than the server's defaults.
import server/http

// For a route that replays, commits or deletes a whole sale. Comparing two drafts of the largest
// sale takes about 300 MB and a few seconds.
pub const whole_sale = http.Options { time_limit: 2m, cpu: 2s, memory: 768 << 20 }

// For an undo, which has to fit wherever its void did, and also checks what each buyer has paid.
pub const undo = http.Options { ..whole_sale, cpu: 5s }

// For a route that takes a whole list. The largest catalog or upload is about 6.5 MB of JSON.
pub const whole_list = http.Options { max_body: 8_000_000, cpu: 2s }
