{"notes":[
{"hour":0,"player":{"id":"bo","name":"bo"},"did":"took_readings","at":"lounge","readings":[
{"spot":"lounge-ceiling","moisture_percent":60,"is_running":false},
{"spot":"lounge-wall","moisture_percent":0,"is_running":false},
{"spot":"lounge-floor","moisture_percent":0,"is_running":false}]},
{"hour":0,"player":{"id":"bo","name":"bo"},"did":"cut_hole","at":"lounge-beam","readings":[
{"spot":"lounge-beam","moisture_percent":100,"is_running":true}]},
{"hour":3,"player":{"id":"bo","name":"bo"},"did":"shut_valve","at":"heating-main","readings":[]},
{"hour":9,"player":{"id":"bo","name":"bo"},"did":"cut_hole","at":"kitchen-cavity","readings":[
{"spot":"kitchen-cavity","moisture_percent":0,"is_running":false}]},
{"hour":20,"player":{"id":"bo","name":"bo"},"did":"opened_valve","at":"heating-main","readings":[]},
{"hour":20,"player":{"id":"bo","name":"bo"},"did":"shut_valve","at":"cold-second","readings":[]},
{"hour":44,"player":{"id":"bo","name":"bo"},"did":"cut_hole","at":"landing-cavity","readings":[
{"spot":"landing-cavity","moisture_percent":100,"is_running":true}]},
{"hour":44,"player":{"id":"bo","name":"bo"},"did":"took_readings","at":"landing","readings":[
{"spot":"landing-cavity","moisture_percent":100,"is_running":true},
{"spot":"landing-ceiling","moisture_percent":0,"is_running":false},
{"spot":"landing-wall","moisture_percent":100,"is_running":true},
{"spot":"landing-floor","moisture_percent":2,"is_running":false}]},
{"hour":70,"player":{"id":"bo","name":"bo"},"did":"shut_valve","at":"hot-main","readings":[]},
{"hour":85,"player":{"id":"bo","name":"bo"},"did":"took_readings","at":"lounge","readings":[
{"spot":"lounge-beam","moisture_percent":100,"is_running":true},
{"spot":"lounge-ceiling","moisture_percent":100,"is_running":true},
{"spot":"lounge-wall","moisture_percent":0,"is_running":false},
{"spot":"lounge-floor","moisture_percent":100,"is_running":false}]},
{"hour":85,"player":{"id":"bo","name":"bo"},"did":"took_readings","at":"landing","readings":[
{"spot":"landing-cavity","moisture_percent":99,"is_running":false},
{"spot":"landing-ceiling","moisture_percent":0,"is_running":false},
{"spot":"landing-wall","moisture_percent":89,"is_running":false},
{"spot":"landing-floor","moisture_percent":11,"is_running":false}]},
{"hour":85,"player":{"id":"bo","name":"bo"},"did":"cut_hole","at":"shower-beam","readings":[
{"spot":"shower-beam","moisture_percent":92,"is_running":false}]},
{"hour":85,"player":{"id":"bo","name":"bo"},"did":"opened_valve","at":"hot-main","readings":[]},
{"hour":85,"player":{"id":"bo","name":"bo"},"did":"took_readings","at":"shower","readings":[
{"spot":"shower-beam","moisture_percent":92,"is_running":false,"dripping":"shower-beam-hot"},
{"spot":"shower-ceiling","moisture_percent":0,"is_running":false},
{"spot":"shower-wall","moisture_percent":0,"is_running":false},
{"spot":"shower-floor","moisture_percent":0,"is_running":false}]},
{"hour":100,"player":{"id":"bo","name":"bo"},"did":"shut_valve","at":"stopcock","readings":[]}]}
