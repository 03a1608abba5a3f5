# Eight Trials a Night

An HTTP service for a process improvement game, in which teams plan a few grinding trials each night and learn which causes their plan can't tell apart.
