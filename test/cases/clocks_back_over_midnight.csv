time,event,cause,note
2010-11-06 23:30-02:30,arrived,,
2010-11-06 23:45-03:30,departed,,
