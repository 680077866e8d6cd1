{"setup":{"nicks":[{"x":16.020959833391462,"y":-28.46167825224704},{"x":16.141636206898436,"y":-28.49740580910415},{"x":16.34397880128153,"y":-28.553683166777354},{"x":16.75229826233118,"y":-28.653322570902112},{"x":17.986264521466882,"y":-28.838329838271044},{"x":24.860730708022658,"y":-18.49135647536126},{"x":17.690730457616638,"y":-8.664228374995066},{"x":16.673738967411065,"y":-8.116177547978223},{"x":16.30865737193812,"y":-7.948143460857187},{"x":16.1216870073159,"y":-7.867845096320574},{"x":16.00816827681494,"y":-7.8209848398977755},{"x":16,"y":-6},{"x":16,"y":-4},{"x":16,"y":-2},{"x":16,"y":0},{"x":16,"y":2},{"x":16,"y":4},{"x":16,"y":6},{"x":16,"y":8},{"x":16,"y":10}],"turn":0,"origins":[{"drawn":{"x":-25,"y":-28},"carried":{"x":40.99998912286808,"y":0}},{"drawn":{"x":-25,"y":-26},"carried":{"x":40.99998912286808,"y":0}},{"drawn":{"x":-25,"y":-24},"carried":{"x":40.99998912286808,"y":0}},{"drawn":{"x":-25,"y":-22},"carried":{"x":40.99998912286808,"y":0}},{"drawn":{"x":-25,"y":-20},"carried":{"x":40.99998912286808,"y":0}},{"drawn":{"x":-25,"y":-18},"carried":{"x":40.99998912286808,"y":0}},{"drawn":{"x":-25,"y":-16},"carried":{"x":40.99998912286808,"y":0}},{"drawn":{"x":-25,"y":-14},"carried":{"x":40.99998912286808,"y":0}},{"drawn":{"x":-25,"y":-12},"carried":{"x":40.99998912286808,"y":0}},{"drawn":{"x":-25,"y":-10},"carried":{"x":40.99998912286808,"y":0}},{"drawn":{"x":-25,"y":-8},"carried":{"x":40.99998912286808,"y":0}},{"drawn":{"x":-25,"y":-6},"carried":{"x":40.99998912286808,"y":0}},{"drawn":{"x":-25,"y":-4},"carried":{"x":40.99998912286808,"y":0}},{"drawn":{"x":-25,"y":-2},"carried":{"x":40.99998912286808,"y":0}},{"drawn":{"x":-25,"y":0},"carried":{"x":40.99998912286808,"y":0}},{"drawn":{"x":-25,"y":2},"carried":{"x":40.99998912286808,"y":0}},{"drawn":{"x":-25,"y":4},"carried":{"x":40.99998912286808,"y":0}},{"drawn":{"x":-25,"y":6},"carried":{"x":40.99998912286808,"y":0}},{"drawn":{"x":-25,"y":8},"carried":{"x":40.99998912286808,"y":0}},{"drawn":{"x":-25,"y":10},"carried":{"x":40.99998912286808,"y":0}}]},"help":"unaided","presses":2,"last_press":{"nicks":[{"x":16.020959833391462,"y":-28.46167825224704},{"x":16.141636206898436,"y":-28.49740580910415},{"x":16.34397880128153,"y":-28.553683166777354},{"x":16.75229826233118,"y":-28.653322570902112},{"x":17.986264521466882,"y":-28.838329838271044},{"x":24.860730708022658,"y":-18.49135647536126},{"x":17.690730457616638,"y":-8.664228374995066},{"x":16.673738967411065,"y":-8.116177547978223},{"x":16.30865737193812,"y":-7.948143460857187},{"x":16.1216870073159,"y":-7.867845096320574},{"x":16.00816827681494,"y":-7.8209848398977755},{"x":16,"y":-6},{"x":16,"y":-4},{"x":16,"y":-2},{"x":16,"y":0},{"x":16,"y":2},{"x":16,"y":4},{"x":16,"y":6},{"x":16,"y":8},{"x":16,"y":10}],"turn":0,"origins":[{"drawn":{"x":-25,"y":-28},"carried":{"x":40.99998912286808,"y":0}},{"drawn":{"x":-25,"y":-26},"carried":{"x":40.99998912286808,"y":0}},{"drawn":{"x":-25,"y":-24},"carried":{"x":40.99998912286808,"y":0}},{"drawn":{"x":-25,"y":-22},"carried":{"x":40.99998912286808,"y":0}},{"drawn":{"x":-25,"y":-20},"carried":{"x":40.99998912286808,"y":0}},{"drawn":{"x":-25,"y":-18},"carried":{"x":40.99998912286808,"y":0}},{"drawn":{"x":-25,"y":-16},"carried":{"x":40.99998912286808,"y":0}},{"drawn":{"x":-25,"y":-14},"carried":{"x":40.99998912286808,"y":0}},{"drawn":{"x":-25,"y":-12},"carried":{"x":40.99998912286808,"y":0}},{"drawn":{"x":-25,"y":-10},"carried":{"x":40.99998912286808,"y":0}},{"drawn":{"x":-25,"y":-8},"carried":{"x":40.99998912286808,"y":0}},{"drawn":{"x":-25,"y":-6},"carried":{"x":40.99998912286808,"y":0}},{"drawn":{"x":-25,"y":-4},"carried":{"x":40.99998912286808,"y":0}},{"drawn":{"x":-25,"y":-2},"carried":{"x":40.99998912286808,"y":0}},{"drawn":{"x":-25,"y":0},"carried":{"x":40.99998912286808,"y":0}},{"drawn":{"x":-25,"y":2},"carried":{"x":40.99998912286808,"y":0}},{"drawn":{"x":-25,"y":4},"carried":{"x":40.99998912286808,"y":0}},{"drawn":{"x":-25,"y":6},"carried":{"x":40.99998912286808,"y":0}},{"drawn":{"x":-25,"y":8},"carried":{"x":40.99998912286808,"y":0}},{"drawn":{"x":-25,"y":10},"carried":{"x":40.99998912286808,"y":0}}]},"earlier_misses":[{"nicks":[{"x":-25,"y":-28},{"x":-25,"y":-26},{"x":-25,"y":-24},{"x":-25,"y":-22},{"x":-25,"y":-20},{"x":-25,"y":-18},{"x":-25,"y":-16},{"x":-25,"y":-14},{"x":-25,"y":-12},{"x":-25,"y":-10},{"x":-25,"y":-8},{"x":-25,"y":-6},{"x":-25,"y":-4},{"x":-25,"y":-2},{"x":-25,"y":0},{"x":-25,"y":2},{"x":-25,"y":4},{"x":-25,"y":6},{"x":-25,"y":8},{"x":-25,"y":10}],"turn":0,"origins":[]}]}
