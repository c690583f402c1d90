title: First Night Circle
beats: 64

8 circle left
8 circle right
8 neighbors do-si-do
8 partners swing
8 star right
8 star left
8 forward and back
4 neighbors balance
4 pass through to new neighbors
