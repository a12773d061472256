{"source":"shower-beam-hot","named":"shower-beam-hot","is_right":true,"leak_ml_per_hour":587,
"path":["shower-beam","shower-cavity","landing-beam","landing-cavity","lounge-beam","lounge-ceiling"],
"wetted":[
{"spot":"shower-beam","hour":-15,"held_ml":249},
{"spot":"shower-cavity","wetted_from":"shower-beam","hour":-14,"held_ml":198},
{"spot":"landing-beam","wetted_from":"shower-cavity","hour":-11,"held_ml":265},
{"spot":"landing-cavity","wetted_from":"landing-beam","hour":-9,"held_ml":213},
{"spot":"landing-wall","wetted_from":"landing-cavity","hour":-6,"held_ml":418},
{"spot":"lounge-beam","wetted_from":"landing-cavity","hour":-6,"held_ml":279},
{"spot":"lounge-ceiling","wetted_from":"lounge-beam","hour":-3,"held_ml":506},
{"spot":"lounge-floor","wetted_from":"lounge-ceiling","hour":3,"held_ml":1358},
{"spot":"landing-floor","wetted_from":"landing-wall","hour":41,"held_ml":56}],
"water_ml":{"leaked":59287,"held":3542,"drained":23341,"evaporated":32404},
"holes":[
{"spot":"lounge-beam","hour":0,"price":300,"is_needless":false},
{"spot":"kitchen-cavity","hour":9,"price":200,"is_needless":true},
{"spot":"landing-cavity","hour":44,"price":200,"is_needless":false},
{"spot":"shower-beam","hour":85,"price":300,"is_needless":false}],
"bill":{"water_damage":2706,"avoidable_damage":1766,"loss_of_use":231,"holes":1000,"total":3937},
"score":{"lost_to_wrong_source":0,"lost_to_damage":200,"lost_to_demolition":150,"total":650}}
