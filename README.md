# Notes Along the Lighting Cues

An HTTP service that follows a proposed lighting change through later cues, and tells everyone whose
scene would inherit it.
