# Race Test Day Guide

An HTTP service that chooses a racing car's next setup change, and inserts repeat runs to separate
real gains from a changing track.
