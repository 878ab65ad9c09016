# One Song, Many Transcribers

A guitar transcription queue, as an HTTP service. SPEC.md says what it's for.
