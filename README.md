# footprint
Sliding window geometry: which inputs affect which outputs, through a whole chain of stages.
