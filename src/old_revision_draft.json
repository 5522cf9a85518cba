{"id":"f50a622b-daec-4274-bfd4-381cc348ddbf","place":"/notices/NOTICE_ID/revise#revision","path":"/notices/NOTICE_ID/revise","key":"NOTICE_ID[[[\"wording\",\"title\"],\"{\\\"kind\\\":\\\"text\\\",\\\"isOptional\\\":false,\\\"names\\\":[],\\\"parts\\\":[],\\\"rowKey\\\":null,\\\"hasPassword\\\":false}\",[0,\"\",\"\",null,false,[]],[0,\"Fridge checks\",\"Fridge checks\",null,false,[]]],[[\"wording\",\"body\"],\"{\\\"kind\\\":\\\"text\\\",\\\"isOptional\\\":false,\\\"names\\\":[],\\\"parts\\\":[],\\\"rowKey\\\":null,\\\"hasPassword\\\":false}\",[0,\"\",\"\",null,false,[]],[0,\"Log the fridge's temperature every four hours.\",\"Log the fridge's temperature every four hours.\",null,false,[]]],[[\"wording\",\"prompt\"],\"{\\\"kind\\\":\\\"text\\\",\\\"isOptional\\\":false,\\\"names\\\":[],\\\"parts\\\":[],\\\"rowKey\\\":null,\\\"hasPassword\\\":false}\",[0,\"\",\"\",null,false,[]],[0,\"When do you log it?\",\"When do you log it?\",null,false,[]]],[[\"wording\",\"choices\"],\"{\\\"kind\\\":\\\"list\\\",\\\"isOptional\\\":false,\\\"names\\\":[],\\\"parts\\\":[{\\\"kind\\\":\\\"record\\\",\\\"isOptional\\\":false,\\\"names\\\":[\\\"id\\\",\\\"text\\\"],\\\"parts\\\":[{\\\"kind\\\":\\\"number\\\",\\\"isOptional\\\":false,\\\"names\\\":[],\\\"parts\\\":[],\\\"rowKey\\\":null,\\\"hasPassword\\\":false},{\\\"kind\\\":\\\"text\\\",\\\"isOptional\\\":false,\\\"names\\\":[],\\\"parts\\\":[],\\\"rowKey\\\":null,\\\"hasPassword\\\":false}],\\\"rowKey\\\":{\\\"typeName\\\":\\\"./src/saved/notice_rows.Choice\\\",\\\"positions\\\":[0]},\\\"hasPassword\\\":false}],\\\"rowKey\\\":null,\\\"hasPassword\\\":false}\",[0,\"\",\"\",null,false,[]],[0,\"\",\"\",null,false,[[0,\"\",\"\",null,false,[[0,\"1\",\"1\",null,false,[]],[0,\"At opening\",\"At opening\",null,false,[]]]],[0,\"\",\"\",null,false,[[0,\"2\",\"2\",null,false,[]],[0,\"Every four hours\",\"Every four hours\",null,false,[]]]],[0,\"\",\"\",null,false,[[0,\"3\",\"3\",null,false,[]],[0,\"At closing\",\"At closing\",null,false,[]]]]]]],[[\"right_choice\"],\"{\\\"kind\\\":\\\"number\\\",\\\"isOptional\\\":true,\\\"names\\\":[],\\\"parts\\\":[],\\\"rowKey\\\":null,\\\"hasPassword\\\":false}\",[5,\"\",\"\",null,false,[]],[1,\"2\",\"2\",null,false,[]]]]","presets":[[["wording","title"],"{\"kind\":\"text\",\"isOptional\":false,\"names\":[],\"parts\":[],\"rowKey\":null,\"hasPassword\":false}",[0,"","",null,false,[]],[0,"Fridge checks","Fridge checks",null,false,[]]],[["wording","body"],"{\"kind\":\"text\",\"isOptional\":false,\"names\":[],\"parts\":[],\"rowKey\":null,\"hasPassword\":false}",[0,"","",null,false,[]],[0,"Log the fridge's temperature every four hours.","Log the fridge's temperature every four hours.",null,false,[]]],[["wording","prompt"],"{\"kind\":\"text\",\"isOptional\":false,\"names\":[],\"parts\":[],\"rowKey\":null,\"hasPassword\":false}",[0,"","",null,false,[]],[0,"When do you log it?","When do you log it?",null,false,[]]],[["wording","choices"],"{\"kind\":\"list\",\"isOptional\":false,\"names\":[],\"parts\":[{\"kind\":\"record\",\"isOptional\":false,\"names\":[\"id\",\"text\"],\"parts\":[{\"kind\":\"number\",\"isOptional\":false,\"names\":[],\"parts\":[],\"rowKey\":null,\"hasPassword\":false},{\"kind\":\"text\",\"isOptional\":false,\"names\":[],\"parts\":[],\"rowKey\":null,\"hasPassword\":false}],\"rowKey\":{\"typeName\":\"./src/saved/notice_rows.Choice\",\"positions\":[0]},\"hasPassword\":false}],\"rowKey\":null,\"hasPassword\":false}",[0,"","",null,false,[]],[0,"","",null,false,[[0,"","",null,false,[[0,"1","1",null,false,[]],[0,"At opening","At opening",null,false,[]]]],[0,"","",null,false,[[0,"2","2",null,false,[]],[0,"Every four hours","Every four hours",null,false,[]]]],[0,"","",null,false,[[0,"3","3",null,false,[]],[0,"At closing","At closing",null,false,[]]]]]]],[["right_choice"],"{\"kind\":\"number\",\"isOptional\":true,\"names\":[],\"parts\":[],\"rowKey\":null,\"hasPassword\":false}",[5,"","",null,false,[]],[1,"2","2",null,false,[]]]],"changes":[[["wording","title"],"{\"kind\":\"text\",\"isOptional\":false,\"names\":[],\"parts\":[],\"rowKey\":null,\"hasPassword\":false}",[0,"Fridge checks","Fridge checks",null,false,[]],[0,"Fridge log","Fridge log",null,false,[]]],[["wording","what_changed"],"{\"kind\":\"text\",\"isOptional\":true,\"names\":[],\"parts\":[],\"rowKey\":null,\"hasPassword\":false}",[5,"","",null,false,[]],[1,"It has a new name.","It has a new name.",null,false,[]]]],"fields":{"wording.title":[{"label":"Title","text":"Fridge log"}],"wording.what_changed":[{"label":"What changed","text":"It has a new name."}]},"changedAt":1803891600263}
