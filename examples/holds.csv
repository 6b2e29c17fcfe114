product,hold
karaage,2h
croquette,3h
