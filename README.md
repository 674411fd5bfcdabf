# standings
A Stet package that turns a list of dated score changes into the history of the top places.
