# What the keeper asks of a radio

Each radio answers five calls below its URL, with JSON bodies. A channel is written as
`{"mhz":5180,"width":20}`. Every number is whole, and decibels are from -200 to 200. Any status but
a 2xx counts as no answer, and so does an answer to `/status` or `/scan` that can't be read.

| Call | Body | What the radio does |
|-|-|-|
| `GET /status` | | Answers `{"channel":…,"saved":…,"change":"ID","snr_db":23}`. `channel` is the one in use, and `saved` the one that it would go back to. `change` is left out unless a reversal is armed, and `snr_db` unless it hears the other end. |
| `POST /scan` | `{"channels":[…]}` | Answers `{"noise_dbm":[-92,-71]}`, a whole number for each channel. The noise leaves out the provider's own radios. The link may drop meanwhile. An armed radio refuses. |
| `POST /arm` | `{"change":"ID","seconds":120}` | Starts a timer. When that runs out, or the radio restarts, it goes back to `saved`. It refuses if another change is armed, or if this one has already ended. A repeat doesn't restart the timer. |
| `POST /tune` | `{"change":"ID","channel":…}` | Switches `channel`, and leaves `saved`. It refuses unless that change is armed. |
| `POST /confirm` | `{"change":"ID"}` | Saves `channel` and stops the timer. It refuses unless that change is armed, or was the last one confirmed. |

The change's id is what makes a late or repeated request harmless. The keeper's ids begin with
`keeper-`, and nobody else's may.

Time limits follow from `reversal_seconds`. At its default of 120, a radio has 5 s to answer and
60 s to scan, and a request that hasn't arrived 30 s after it was sent is taken to be lost.
