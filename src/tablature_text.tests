import ./samples { drone_song }

expect heading(drone_song().join().played[1]) == "[verse] 4/4 (stops after measure 2)"
