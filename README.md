# Cargo Bidding Ship

One ship's agent in a fleet's cargo auction. It's a TCP server that speaks lines of text.
