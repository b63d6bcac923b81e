{"customer":"ann","message":"bill","status":"scheduled","at":"2027-01-15T17:00:00Z"}
{"customer":"ann","message":"card","status":"merged","at":"2027-01-15T17:00:00Z","into":"bill"}
{"customer":"ann","message":"call","status":"scheduled","at":"2027-01-19T18:00:00Z"}
{"customer":"ann","message":"sale","status":"refused","blocked_by":{"rule":"cap","name":"one a day"}}
