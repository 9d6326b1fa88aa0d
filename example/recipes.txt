# OUTPUT  TOOL  WORK  INPUT...
car.hull  hull  300   car.obj
rock.hull hull  300   rock.obj
tree.hull hull  300   tree.obj
