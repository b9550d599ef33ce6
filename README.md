# tagmatch

Counts the photons that two stations saw in pairs. src/wire.stet describes the streams.
