# Calling Rate Sheet Notices

An HTTP service that publishes wholesale phone rates by dialing prefix. SPEC.md describes it.
