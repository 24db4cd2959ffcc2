{"houses":[{"stet_version":2,"address":"14 Ferry Lane (example)","meter":"K21 448 093",
"flood_date":"2027-02-26","crew":{"electrician":"Dana Okafor","license":"E-20417",
"inspector":"M. Lindqvist"},"limits":{"insulation":1.000,"continuity":1.500,
"trip_time":300.000},"rooms":[{"id":1,"name":"Hall","floor":"ground","water":55},{"id":2,
"name":"Kitchen","floor":"ground","water":62},{"id":3,"name":"Living room","floor":"ground",
"water":48},{"id":4,"name":"Bedroom","floor":"upstairs","water":0},{"id":5,"name":"Bathroom",
"floor":"upstairs","water":0},{"id":6,"name":"Cellar","floor":"basement","water":215}],
"panel":{"room":1,"height":150},"panel_replacements":[],"circuits":[{"id":1,"breaker":1,
"name":"Lights","has_rcd":false,"is_kept_off":false,"parts":[{"id":1,
"name":"Hall ceiling box","kind":"junction","spot":{"room":1,"height":220},"depth":0,
"work":[]},{"id":2,"name":"Kitchen light","kind":"fixture","spot":{"room":2,"height":215},
"depth":1,"work":[]},{"id":3,"name":"Bedroom switch","kind":"switch","spot":{"room":4,
"height":120},"depth":1,"work":[]},{"id":4,"name":"Bedroom light","kind":"fixture",
"spot":{"room":4,"height":215},"depth":2,"work":[]}],"readings":[{"test":"insulation",
"value":250.000,"at":"2027-03-01T05:00:00.000252Z"},{"test":"continuity","value":0.820,
"at":"2027-03-01T05:00:00.000252Z"}]},{"id":2,"breaker":2,"name":"Kitchen outlets",
"has_rcd":true,"is_kept_off":false,"parts":[{"id":1,"name":"Kitchen junction",
"kind":"junction","spot":{"room":2,"height":170},"depth":0,"work":[]},{"id":2,
"name":"Dishwasher outlet","kind":"outlet","spot":{"room":2,"height":25},"depth":1,
"work":[{"action":"replaced","at":"2027-03-01T06:00:00.000252Z"}]},{"id":3,
"name":"Counter outlet","kind":"outlet","spot":{"room":2,"height":110},"depth":2,
"work":[{"action":"checked","at":"2027-03-01T06:10:00.000252Z"}]}],
"readings":[{"test":"insulation","value":0.080,"at":"2027-03-01T05:10:00.000252Z"},
{"test":"insulation","value":180.000,"at":"2027-03-01T06:20:00.000252Z"},{"test":"continuity",
"value":0.410,"at":"2027-03-01T06:20:00.000252Z"},{"test":"trip_time","value":28.000,
"at":"2027-03-01T06:20:00.000252Z"}]},{"id":3,"breaker":3,"name":"Living room outlets",
"has_rcd":true,"is_kept_off":false,"parts":[{"id":1,"name":"TV outlet","kind":"outlet",
"spot":{"room":3,"height":115},"depth":0,"work":[]},{"id":2,"name":"Sofa outlet",
"kind":"outlet","spot":{"room":3,"height":30},"depth":1,"work":[]},{"id":3,
"name":"Wall light","kind":"fixture","spot":{"room":3,"height":175},"depth":2,"work":[]}],
"readings":[{"test":"insulation","value":0.120,"at":"2027-03-01T05:20:00.000252Z"},
{"test":"continuity","value":0.560,"at":"2027-03-01T05:20:00.000252Z"}]},{"id":4,"breaker":4,
"name":"Upstairs outlets","has_rcd":false,"is_kept_off":false,"parts":[{"id":1,
"name":"Cable under the stairs","kind":"cable","spot":{"room":1,"height":22},"depth":0,
"work":[{"action":"replaced","at":"2027-03-01T08:00:00.000252Z"}]},{"id":2,
"name":"Bedside outlet","kind":"outlet","spot":{"room":4,"height":35},"depth":1,
"work":[{"action":"checked","at":"2027-03-01T08:10:00.000252Z"}]},{"id":3,
"name":"Shaver outlet","kind":"outlet","spot":{"room":5,"height":140},"depth":2,
"work":[{"action":"checked","at":"2027-03-01T08:15:00.000252Z"}]}],
"readings":[{"test":"insulation","value":4.500,"at":"2027-03-01T05:30:00.000252Z"},
{"test":"continuity","value":0.740,"at":"2027-03-01T05:30:00.000252Z"}]},{"id":5,"breaker":5,
"name":"Porch and cellar","has_rcd":false,"is_kept_off":false,"parts":[{"id":1,
"name":"Porch switch","kind":"switch","spot":{"room":1,"height":120},"depth":0,"work":[]},
{"id":2,"name":"Cellar junction","kind":"junction","spot":{"room":6,"height":170},"depth":1,
"work":[{"action":"disconnected","at":"2027-03-01T07:00:00.000252Z"}]},{"id":3,
"name":"Freezer outlet","kind":"outlet","spot":{"room":6,"height":60},"depth":2,"work":[]}],
"readings":[{"test":"insulation","value":95.000,"at":"2027-03-01T07:10:00.000252Z"},
{"test":"continuity","value":0.380,"at":"2027-03-01T07:10:00.000252Z"}]},{"id":6,"breaker":6,
"name":"Water heater","has_rcd":false,"is_kept_off":false,"parts":[{"id":1,
"name":"Heater switch","kind":"switch","spot":{"room":6,"height":140},"depth":0,"work":[]},
{"id":2,"name":"Water heater","kind":"fixture","spot":{"room":6,"height":35},"depth":1,
"work":[]}],"readings":[]}]}]}
