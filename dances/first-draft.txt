# This one has three things wrong with it.
title: First Draft
beats: 64

 8 neighbors allemande right
 8 partners allemande right
16 neighbors balance and swing
 8 robins chain
 8 robins chain
 6 circle left 3/4
 8 circle right 1/4
