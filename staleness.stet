// Tells ground software which telemetry parameters are fresh, stale or invalid.
