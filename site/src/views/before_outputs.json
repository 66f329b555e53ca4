{
  "settings":{"title":"My network","fade_limit":2.00,"recent_days":30},
  "network":{"points":[
    [1,{"id":1,"kind":"box","name":"CEO","address":"","upstream":[]}],
    [2,{"id":2,"kind":"box","name":"CTO1","address":"","upstream":[1]}],
    [3,{"id":3,"kind":"home","name":"A","address":"","upstream":[1,2]}],
    [4,{"id":4,"kind":"home","name":"B","address":"","upstream":[1,2]}],
    [5,{"id":5,"kind":"home","name":"C","address":"","upstream":[1,2]}],
    [6,{"id":6,"kind":"home","name":"D","address":"","upstream":[1,2]}],
    [7,{"id":7,"kind":"box","name":"CTO2","address":"","upstream":[1]}],
    [8,{"id":8,"kind":"home","name":"E","address":"","upstream":[1,7]}],
    [9,{"id":9,"kind":"home","name":"F","address":"","upstream":[1,7]}]
  ],"next_id":10},
  "entries":[
    {"id":1,"point":1,"date":"2026-11-21","time":"00:00:00","event":{"reading":-20.00},"note":""},
    {"id":2,"point":2,"date":"2026-11-21","time":"00:00:00","event":{"reading":-20.00},"note":""},
    {"id":3,"point":3,"date":"2026-11-21","time":"00:00:00","event":{"reading":-20.00},"note":""},
    {"id":4,"point":4,"date":"2026-11-21","time":"00:00:00","event":{"reading":-20.00},"note":""},
    {"id":5,"point":5,"date":"2026-11-21","time":"00:00:00","event":{"reading":-20.00},"note":""},
    {"id":6,"point":6,"date":"2026-11-21","time":"00:00:00","event":{"reading":-20.00},"note":""},
    {"id":7,"point":7,"date":"2026-11-21","time":"00:00:00","event":{"reading":-20.00},"note":""},
    {"id":8,"point":8,"date":"2026-11-21","time":"00:00:00","event":{"reading":-20.00},"note":""},
    {"id":9,"point":9,"date":"2026-11-21","time":"00:00:00","event":{"reading":-20.00},"note":""},
    {"id":10,"point":3,"date":"2027-02-28","time":"00:00:00","event":{"reading":-24.00},"note":""},
    {"id":11,"point":4,"date":"2027-02-28","time":"00:00:00","event":{"reading":-24.00},"note":""},
    {"id":12,"point":5,"date":"2027-02-28","time":"00:00:00","event":{"reading":-24.00},"note":""},
    {"id":13,"point":6,"date":"2027-02-28","time":"00:00:00","event":{"reading":-24.00},"note":""},
    {"id":14,"point":2,"date":"2027-02-28","time":"00:00:00","event":{"reading":-20.00},"note":""},
    {"id":15,"point":2,"date":"2027-03-01","time":"00:00:00","event":"repair","note":""}
  ],
  "next_id":16
}
