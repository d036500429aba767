# Clear Sky Tile Picker
An HTTP service that stores satellite tiles, and assembles a customer's field from clear ones that
were taken close together in time.
