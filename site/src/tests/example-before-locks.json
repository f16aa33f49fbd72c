{"stet_version":2,"id":"00000000-0000-0000-0000-000000000000","name":"Umrah Syawal, Surabaya","rules":{"mixing":"family","elder_age":65,"most_elders":2,"wheelchairs_need_step_free":true,"roommates_ride_together":true},"web":{"travelers":[[0,{"name":"Aminah","sex":"woman","age":78,"uses_wheelchair":true,"spot":{"x":90,"y":90}}],[1,{"name":"Dewi","sex":"woman","age":49,"uses_wheelchair":false,"spot":{"x":210,"y":140}}],[2,{"name":"Budi","sex":"man","age":52,"uses_wheelchair":false,"spot":{"x":340,"y":80}}],[3,{"name":"Fajar","sex":"man","age":19,"uses_wheelchair":false,"spot":{"x":460,"y":130}}],[4,{"name":"Slamet","sex":"man","age":72,"uses_wheelchair":false,"spot":{"x":720,"y":130}}],[5,{"name":"Sumarni","sex":"woman","age":68,"uses_wheelchair":false,"spot":{"x":840,"y":80}}],[6,{"name":"Agus","sex":"man","age":44,"uses_wheelchair":false,"spot":{"x":600,"y":60}}],[7,{"name":"Fatimah","sex":"woman","age":81,"uses_wheelchair":false,"spot":{"x":410,"y":470}}],[8,{"name":"Nurul","sex":"woman","age":34,"uses_wheelchair":false,"spot":{"x":520,"y":400}}],[9,{"name":"Khadijah","sex":"woman","age":74,"uses_wheelchair":false,"spot":{"x":640,"y":450}}],[10,{"name":"Ratna","sex":"woman","age":47,"uses_wheelchair":false,"spot":{"x":750,"y":380}}],[11,{"name":"Putri","sex":"woman","age":21,"uses_wheelchair":false,"spot":{"x":690,"y":280}}],[12,{"name":"Darmawan","sex":"man","age":76,"uses_wheelchair":true,"spot":{"x":260,"y":330}}],[13,{"name":"Rizki","sex":"man","age":28,"uses_wheelchair":false,"spot":{"x":380,"y":280}}],[14,{"name":"Lestari","sex":"woman","age":45,"uses_wheelchair":false,"spot":{"x":120,"y":290}}],[15,{"name":"Yusuf","sex":"man","age":38,"uses_wheelchair":false,"spot":{"x":1000,"y":110}}],[16,{"name":"Intan","sex":"woman","age":35,"uses_wheelchair":false,"spot":{"x":1090,"y":200}}],[17,{"name":"Halimah","sex":"woman","age":70,"uses_wheelchair":false,"spot":{"x":1040,"y":330}}],[18,{"name":"Wulan","sex":"woman","age":31,"uses_wheelchair":false,"spot":{"x":920,"y":280}}],[19,{"name":"Sri","sex":"woman","age":66,"uses_wheelchair":false,"spot":{"x":220,"y":540}}],[20,{"name":"Endang","sex":"woman","age":67,"uses_wheelchair":false,"spot":{"x":380,"y":650}}],[21,{"name":"Yanti","sex":"woman","age":63,"uses_wheelchair":false,"spot":{"x":120,"y":690}}],[22,{"name":"Tuti","sex":"woman","age":69,"uses_wheelchair":false,"spot":{"x":260,"y":740}}],[23,{"name":"Ayu","sex":"woman","age":29,"uses_wheelchair":false,"spot":{"x":100,"y":490}}],[24,{"name":"Hendra","sex":"man","age":41,"uses_wheelchair":false,"spot":{"x":520,"y":700}}],[25,{"name":"Usman","sex":"man","age":70,"uses_wheelchair":false,"spot":{"x":800,"y":700}}],[26,{"name":"Ilham","sex":"man","age":36,"uses_wheelchair":false,"spot":{"x":680,"y":640}}],[27,{"name":"Zaki","sex":"man","age":45,"uses_wheelchair":false,"spot":{"x":930,"y":620}}],[28,{"name":"Bambang","sex":"man","age":58,"uses_wheelchair":false,"spot":{"x":1070,"y":690}}],[29,{"name":"Maya","sex":"woman","age":26,"uses_wheelchair":false,"spot":{"x":900,"y":470}}]],"ties":[[{"first":0,"second":1},{"relation":"family","room":"must","bus":"free"}],[{"first":1,"second":2},{"relation":"family","room":"free","bus":"must"}],[{"first":2,"second":3},{"relation":"family","room":"must","bus":"free"}],[{"first":4,"second":5},{"relation":"family","room":"must","bus":"free"}],[{"first":4,"second":6},{"relation":"family","room":"free","bus":"must"}],[{"first":7,"second":8},{"relation":"helper","room":"must","bus":"free"}],[{"first":8,"second":9},{"relation":"helper","room":"must","bus":"free"}],[{"first":9,"second":10},{"relation":"family","room":"must","bus":"free"}],[{"first":10,"second":11},{"relation":"family","room":"must","bus":"free"}],[{"first":12,"second":13},{"relation":"helper","room":"must","bus":"free"}],[{"first":12,"second":14},{"relation":"family","room":"free","bus":"must"}],[{"first":15,"second":16},{"relation":"family","room":"must","bus":"free"}],[{"first":16,"second":17},{"relation":"family","room":"free","bus":"must"}],[{"first":17,"second":18},{"relation":"family","room":"must","bus":"free"}],[{"first":19,"second":23},{"relation":"family","room":"must","bus":"free"}],[{"first":20,"second":24},{"relation":"family","room":"free","bus":"must"}],[{"first":25,"second":26},{"relation":"family","room":"must","bus":"free"}],[{"first":3,"second":13},{"relation":"companion","room":"wish","bus":"free"}],[{"first":3,"second":6},{"relation":"companion","room":"free","bus":"wish"}],[{"first":1,"second":14},{"relation":"companion","room":"wish","bus":"free"}],[{"first":5,"second":15},{"relation":"family","room":"free","bus":"wish"}],[{"first":19,"second":20},{"relation":"companion","room":"wish","bus":"free"}],[{"first":20,"second":22},{"relation":"companion","room":"wish","bus":"free"}],[{"first":19,"second":21},{"relation":"companion","room":"free","bus":"wish"}],[{"first":21,"second":22},{"relation":"companion","room":"wish","bus":"free"}],[{"first":24,"second":26},{"relation":"companion","room":"wish","bus":"free"}],[{"first":25,"second":27},{"relation":"companion","room":"free","bus":"wish"}],[{"first":27,"second":28},{"relation":"companion","room":"wish","bus":"free"}],[{"first":18,"second":29},{"relation":"companion","room":"wish","bus":"free"}],[{"first":10,"second":29},{"relation":"companion","room":"free","bus":"wish"}]]},"hotels":[[0,{"name":"Hotel","rooms":{"places":[[0,{"name":"Room 101","capacity":3,"is_step_free":true}],[1,{"name":"Room 102","capacity":3,"is_step_free":true}],[2,{"name":"Room 201","capacity":4,"is_step_free":false}],[3,{"name":"Room 202","capacity":4,"is_step_free":false}],[4,{"name":"Room 203","capacity":4,"is_step_free":false}],[5,{"name":"Room 204","capacity":4,"is_step_free":false}],[6,{"name":"Room 205","capacity":3,"is_step_free":false}],[7,{"name":"Room 206","capacity":3,"is_step_free":false}],[8,{"name":"Room 207","capacity":2,"is_step_free":false}],[9,{"name":"Room 208","capacity":2,"is_step_free":false}]],"seats":[[0,1],[1,1],[2,3],[3,3],[4,7],[5,7],[6,0],[12,0],[13,0],[14,1],[15,9],[16,9],[17,6],[18,6],[19,8],[23,8],[20,2],[21,2],[22,2],[24,4],[25,4],[26,4],[27,3],[28,3],[29,6]]}}],[427701740269,{"name":"Madinah","rooms":{"places":[[0,{"name":"Room 101","capacity":3,"is_step_free":true}],[1,{"name":"Room 102","capacity":3,"is_step_free":true}],[2,{"name":"Room 201","capacity":4,"is_step_free":false}],[3,{"name":"Room 202","capacity":4,"is_step_free":false}],[4,{"name":"Room 203","capacity":4,"is_step_free":false}],[5,{"name":"Room 204","capacity":4,"is_step_free":false}],[6,{"name":"Room 205","capacity":3,"is_step_free":false}],[7,{"name":"Room 206","capacity":3,"is_step_free":false}],[8,{"name":"Room 207","capacity":2,"is_step_free":false}],[9,{"name":"Room 208","capacity":2,"is_step_free":false}]],"seats":[[0,0],[1,0],[2,2],[3,2],[4,8],[5,8],[6,1],[12,1],[13,1],[14,0],[15,9],[16,9],[17,6],[18,6],[19,4],[23,4],[20,7],[21,7],[22,7],[24,3],[25,3],[26,3],[27,2],[28,2],[29,6]]}}]],"buses":{"places":[[0,{"name":"Bus 1","capacity":16,"is_step_free":false}],[1,{"name":"Bus 2","capacity":16,"is_step_free":false}]],"seats":[[0,0],[1,0],[2,0],[3,0],[4,0],[5,0],[6,0],[7,1],[8,1],[9,1],[10,1],[11,1],[12,0],[13,0],[14,0],[15,0],[16,0],[17,0],[18,0],[19,1],[23,1],[20,0],[24,0],[21,1],[22,1],[25,1],[26,1],[27,1],[28,1],[29,1]]}}