.segmented { justify-self: start; align-self: start }
