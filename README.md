# roller
Bins vehicle detections into fifteen-minute counts for each lane and class.
