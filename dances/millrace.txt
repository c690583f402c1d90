title: The Millrace
beats: 64

16 neighbors balance and swing
 8 robins chain across
 8 half a hey
 4 larks swap places
12 partners swing
 8 circle left
 4 balance the ring
 4 california twirl to new neighbors
