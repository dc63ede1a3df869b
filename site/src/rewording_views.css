.reworded { justify-self: start }
