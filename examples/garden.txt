# The School Garden
José and the other children in Room 4B planted 12 rows of beans. Each row is 3.5 meters long, and the seeds cost $.75 a packet.

# Questions
1. How many meters did they plant in all?
2. Look at picture 2a. Which part of the plant is marked x?
3. A plant’s roots take in ________ from the soil.
