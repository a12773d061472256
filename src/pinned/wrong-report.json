{"source":"shower-beam-hot","named":"shower-beam-cold","is_right":false,"leak_ml_per_hour":587,
"path":["shower-beam","shower-cavity","landing-beam","landing-cavity","lounge-beam","lounge-ceiling"],
"wetted":[
{"spot":"shower-beam","hour":-15,"held_ml":1639},
{"spot":"shower-cavity","wetted_from":"shower-beam","hour":-14,"held_ml":1507},
{"spot":"landing-beam","wetted_from":"shower-cavity","hour":-11,"held_ml":1575},
{"spot":"landing-cavity","wetted_from":"landing-beam","hour":-9,"held_ml":1445},
{"spot":"landing-wall","wetted_from":"landing-cavity","hour":-6,"held_ml":1539},
{"spot":"lounge-beam","wetted_from":"landing-cavity","hour":-6,"held_ml":1411},
{"spot":"lounge-ceiling","wetted_from":"lounge-beam","hour":-3,"held_ml":2315},
{"spot":"lounge-floor","wetted_from":"lounge-ceiling","hour":3,"held_ml":4625},
{"spot":"landing-floor","wetted_from":"landing-wall","hour":41,"held_ml":549}],
"water_ml":{"leaked":93333,"held":16605,"drained":36499,"evaporated":40229},
"holes":[
{"spot":"lounge-beam","hour":0,"price":300,"is_needless":false},
{"spot":"kitchen-cavity","hour":9,"price":200,"is_needless":true},
{"spot":"landing-cavity","hour":44,"price":200,"is_needless":false},
{"spot":"shower-beam","hour":85,"price":300,"is_needless":false}],
"bill":{"water_damage":3840,"avoidable_damage":2900,"loss_of_use":231,"holes":1000,"total":5071},
"score":{"lost_to_wrong_source":500,"lost_to_damage":314,"lost_to_demolition":150,"total":36}}
