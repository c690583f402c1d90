title: Lucky Seven
formation: mixer
beats: 64

 8 circle left
 8 circle right
 8 forward and back
 8 partners do-si-do
16 grand right and left 6 to new partners
16 partners balance and swing
