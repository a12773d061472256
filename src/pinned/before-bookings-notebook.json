{"notes":[
{"hour":0,"player":{"id":"m0664812902acfdabdd9b88ade63dc03d","name":"bo"},"did":"took_readings","at":"lounge","readings":[
{"spot":"lounge-ceiling","moisture_percent":0,"is_running":false},
{"spot":"lounge-wall","moisture_percent":0,"is_running":false},
{"spot":"lounge-floor","moisture_percent":0,"is_running":false}]},
{"hour":0,"player":{"id":"m0664812902acfdabdd9b88ade63dc03d","name":"bo"},"did":"shut_valve","at":"hot-main","readings":[]},
{"hour":0,"player":{"id":"m0664812902acfdabdd9b88ade63dc03d","name":"bo"},"did":"cut_hole","at":"landing-beam","readings":[
{"spot":"landing-beam","moisture_percent":0,"is_running":false}]},
{"hour":0,"player":{"id":"m0664812902acfdabdd9b88ade63dc03d","name":"bo"},"did":"opened_valve","at":"hot-main","readings":[]}]}
